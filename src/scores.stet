// The scores of one shift. They belong to players, and not to stations or connections.
import shared_state { Table, Visitor }
import ./players { Player, player_named }

const snatch_cost = 2

pub type Tally {
  pub readonly name: Text,  // as it was last typed
  is_latecomer: Bool,
  has_left: Bool = false,
  pub readonly boxes: Size = 0,
  pub readonly pieces: Size = 0,  // in those boxes
  pub readonly spares: Size = 0,
  pub readonly snatches: Size = 0,
}
  claim @boxes > 0 or @pieces == 0

spec fn Tally.points(self) -> Int { @pieces + @spares - 2 * @snatches }

pub fn Tally.score(self) -> Int {
  claim result == @points()

  @pieces + @spares - snatch_cost * @snatches
}

fn Tally.is_listed(self) -> Bool {
  not (@is_latecomer and @has_left and @boxes == 0 and @spares == 0 and @snatches == 0)
}

// A piece that one packer let by for another. It counts if the other is the next to take it.
data Spare { sparer: Player, hopeful: Player }

pub type Scores {
  tallies: Table<Player, Tally> = Table(),
  pending: Table<Int, List<Spare>> = Table(),  // by tray number, and then oldest first
}
  claim every tray: Int {
    if @pending.get(tray) is some(spares) {
      every spare in spares { spares.count_of(spare) == 1 }
    }
  }

pub spec fn Scores.points(self, player: Player) -> Int { @tallies.get(player)?.points() else 0 }

// Whether a player will earn a spare if this taker is the next to take the piece on this tray.
pub spec fn Scores.is_owed(self, player: Player, tray: Int, taker: Str) -> Bool {
  @pending.get(tray) is some(spares)
    and spares.has(Spare { sparer: player, hopeful: player_named(taker) })
}

pub fn Scores.new(names: [Text]) -> Scores {
  claim every player: Player { result.points(player) == 0 }

  var scores = Scores {}
  for name in names {
    scores.tallies.put(player_named(name), Tally { name, is_latecomer: false })
  }

  scores
}

pub fn Scores.visit_tables(edit self, edit visitor: Visitor) {
  @tallies.visit(edit visitor)
  @pending.visit(edit visitor)
}

pub fn Scores.join(edit self, name: Str) {
  claim every player: Player { @points(player) == (old self).points(player) }

  edit tally = @tallies.get_or_insert(player_named(name), Tally { name, is_latecomer: true })
  tally.name = name
  tally.has_left = false
}

pub fn Scores.leave(edit self, name: Str) {
  claim every player: Player { @points(player) == (old self).points(player) }

  player = player_named(name)
  @tallies.at_to_edit(player).has_left = true

  // Otherwise, coming and going under new names would fill the table.
  is_sparing = @pending.any((_, spares) => spares.any(spare => spare.sparer == player))
  if not is_sparing and not @tallies.at(player).is_listed() { @tallies.remove(player) }
}

// Whether this player had a station when the shift began.
pub fn Scores.is_starter(self, name: Str) -> Bool {
  @tallies.get(player_named(name)) is some(tally) and not tally.is_latecomer
}

pub fn Scores.ship(edit self, name: Str, pieces: Size) {
  edit tally = @tallies.at_to_edit(player_named(name))
  tally.boxes += 1
  tally.pieces += pieces
}

pub fn Scores.snatch(edit self, name: Str) { @tallies.at_to_edit(player_named(name)).snatches += 1 }

pub fn Scores.let_by(edit self, tray: Int, sparer: Str, hopeful: Str) {
  spare = Spare { sparer: player_named(sparer), hopeful: player_named(hopeful) }
  @pending.get_or_insert(tray, []).push_unique(spare)
}

// Tray numbers come round again, and a fresh piece mustn't inherit the spares of one that fell.
pub fn Scores.forget_tray(edit self, tray: Int) { @pending.remove(tray) }

// Settles the spares on a piece that's been taken, and returns the names of those who earned one.
pub fn Scores.settle(edit self, tray: Int, taker: Str) -> List<Text> {
  claim every player: Player {
    @points(player) == (old self).points(player) + Int((old self).is_owed(player, tray, taker))
  }

  claim not @pending.has(tray)

  spares = copy @pending.get(tray) else return []
  @pending.remove(tray)
  var thanked = List<Text>()
  for index, spare in spares {
    invariant every player: Player {
      @points(player)
        == (old self).points(player)
          + spares[..index].count_of(Spare { sparer: player, hopeful: player_named(taker) })
    }

    if spare.hopeful != player_named(taker) { continue }
    edit tally = @tallies.at_to_edit(spare.sparer)
    tally.spares += 1
    thanked.push(tally.name)
  }

  thanked
}

// The highest score comes first, and ties are in order of name.
pub fn Scores.ranked(self) -> List<Tally> {
  var listed = @tallies.keys_where((_, tally) => tally.is_listed())
  listed.sort()
  var tallies = listed.map(player => copy @tallies.at(player))
  tallies.sort_by_int(tally => -tally.score())
  tallies
}
