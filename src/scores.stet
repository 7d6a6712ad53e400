// The scores of one shift. They belong to names, and not to stations or connections.
import shared_state { Table, Visitor }

const snatch_cost = 2

pub type Tally {
  pub readonly name: Text,  // as it was last typed
  is_latecomer: Bool,
  has_left: Bool = false,
  pub readonly boxes: Size = 0,
  pub readonly pieces: Size = 0,  // in those boxes
  pub readonly spares: Size = 0,
  pub readonly snatches: Size = 0,
}
  claim @boxes > 0 or @pieces == 0

spec fn Tally.points(self) -> Int { @pieces + @spares - 2 * @snatches }

pub fn Tally.score(self) -> Int {
  claim result == @points()

  @pieces + @spares - snatch_cost * @snatches
}

fn Tally.is_listed(self) -> Bool {
  not (@is_latecomer and @has_left and @boxes == 0 and @spares == 0 and @snatches == 0)
}

// A piece that one packer let by for another. It counts if the other is the next to take it.
data Spare { sparer: Text, hopeful: Text }

// Each player is known by the key of their name.
pub type Scores {
  tallies: Table<Text, Tally> = Table(),
  pending: Table<Int, List<Spare>> = Table(),  // by tray number, and then oldest first
}
  claim every tray: Int {
    if @pending.get(tray) is some(spares) {
      every spare in spares { spares.count_of(spare) == 1 }
    }
  }

// Names that differ only by case are the same player's.
pub fn key_of(name: Str) -> Text { name.lower_ascii() }

pub spec fn Scores.points(self, key: Text) -> Int { @tallies.get(key)?.points() else 0 }

// Whether a player will earn a spare if this taker is the next to take the piece on this tray.
pub spec fn Scores.is_owed(self, key: Text, tray: Int, taker: Str) -> Bool {
  @pending.get(tray) is some(spares) and spares.has(Spare { sparer: key, hopeful: key_of(taker) })
}

pub fn Scores.new(names: [Text]) -> Scores {
  claim every key: Text { result.points(key) == 0 }

  var scores = Scores {}
  for name in names {
    scores.tallies.put(key_of(name), Tally { name, is_latecomer: false })
  }

  scores
}

pub fn Scores.visit_tables(edit self, edit visitor: Visitor) {
  @tallies.visit(edit visitor)
  @pending.visit(edit visitor)
}

pub fn Scores.join(edit self, name: Str) {
  claim every player: Text { @points(player) == (old self).points(player) }

  edit tally = @tallies.get_or_insert(key_of(name), Tally { name, is_latecomer: true })
  tally.name = name
  tally.has_left = false
}

pub fn Scores.leave(edit self, name: Str) {
  claim every player: Text { @points(player) == (old self).points(player) }

  key = key_of(name)
  @tallies.at_to_edit(key).has_left = true

  // Otherwise, coming and going under new names would fill the table.
  is_sparing = @pending.any((_, spares) => spares.any(spare => spare.sparer == key))
  if not is_sparing and not @tallies.at(key).is_listed() { @tallies.remove(key) }
}

// Whether this player had a station when the shift began.
pub fn Scores.is_starter(self, name: Str) -> Bool {
  @tallies.get(key_of(name)) is some(tally) and not tally.is_latecomer
}

pub fn Scores.ship(edit self, name: Str, pieces: Size) {
  edit tally = @tallies.at_to_edit(key_of(name))
  tally.boxes += 1
  tally.pieces += pieces
}

pub fn Scores.snatch(edit self, name: Str) { @tallies.at_to_edit(key_of(name)).snatches += 1 }

pub fn Scores.let_by(edit self, tray: Int, sparer: Str, hopeful: Str) {
  spare = Spare { sparer: key_of(sparer), hopeful: key_of(hopeful) }
  @pending.get_or_insert(tray, []).push_unique(spare)
}

// Tray numbers come round again, and a fresh piece mustn't inherit the spares of one that fell.
pub fn Scores.forget_tray(edit self, tray: Int) { @pending.remove(tray) }

// Settles the spares on a piece that's been taken, and returns the names of those who earned one.
pub fn Scores.settle(edit self, tray: Int, taker: Str) -> List<Text> {
  claim every key: Text {
    @points(key) == (old self).points(key) + Int((old self).is_owed(key, tray, taker))
  }

  claim not @pending.has(tray)

  spares = copy @pending.get(tray) else return []
  @pending.remove(tray)
  var thanked = List<Text>()
  for index, spare in spares {
    invariant every key: Text {
      @points(key)
        == (old self).points(key)
          + spares[..index].count_of(Spare { sparer: key, hopeful: key_of(taker) })
    }

    if spare.hopeful != key_of(taker) { continue }
    edit tally = @tallies.at_to_edit(spare.sparer)
    tally.spares += 1
    thanked.push(tally.name)
  }

  thanked
}

// The highest score comes first, and ties are in order of name.
pub fn Scores.ranked(self) -> List<Tally> {
  var keys = @tallies.keys_where((_, tally) => tally.is_listed())
  keys.sort()
  var tallies = keys.map(key => copy @tallies.at(key))
  tallies.sort_by_int(tally => -tally.score())
  tallies
}
