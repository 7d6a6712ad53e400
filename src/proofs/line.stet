part of line

pub proof fn no_two_trays_share_a_number(line: Line, one: Size, other: Size) {
  require one < line.belt.size, other < line.belt.size, one != other
  claim line.tray_number(one) != line.tray_number(other)
}

// With as many rounds as packers, each of them has a round at each taken station.
pub proof fn everyone_gets_a_turn(rounds: [List<Station>], taken: [Size], from: Size, to: Size) {
  require rounds.size == taken.size, from < taken.size, to < taken.size
  require every round in 1..rounds.size { has_rotated(rounds[round - 1], rounds[round], taken) }
  claim any stations in rounds { stations.get(taken[to]) == rounds[0].get(taken[from]) }

  place_after_bells(rounds, taken, to, if to <= from { from - to } else { from - to + taken.size })
}

proof fn place_after_bells(rounds: [List<Station>], taken: [Size], to: Size, bells: Size) {
  require rounds.size == taken.size, to < taken.size, bells < rounds.size
  require every round in 1..rounds.size { has_rotated(rounds[round - 1], rounds[round], taken) }
  claim rounds[bells].get(taken[to])
    == rounds[0].get(taken.get(to + bells) else taken[to + bells - taken.size])
  decreases bells

  if bells > 0 {
    place_after_bells(rounds, taken, if to + 1 < taken.size { to + 1 } else { 0 }, bells - 1)
  }
}
