// The scores of one shift. They belong to names, and not to stations or connections.
import shared_state { Table, Visitor }

const snatch_cost = 2

pub data Tally {
  name: Text,  // as it was last typed
  is_latecomer: Bool,
  has_left: Bool = false,
  boxes: Size = 0,
  pieces: Size = 0,  // in those boxes
  spares: Size = 0,
  snatches: Size = 0,
}

pub fn Tally.score(self) -> Int { @pieces + @spares - snatch_cost * @snatches }

fn Tally.is_listed(self) -> Bool {
  not (@is_latecomer and @has_left and @boxes == 0 and @spares == 0 and @snatches == 0)
}

// A piece that one packer let by for another. It counts if the other is the next to take it.
data Spare { sparer: Text, hopeful: Text }

// Each player is known by the key of their name.
pub type Scores {
  tallies: Table<Text, Tally> = Table(),
  pending: Table<Int, List<Spare>> = Table(),  // by tray number, and then oldest first
}

// Names that differ only by case are the same player's.
fn key_of(name: Str) -> Text { name.lower_ascii() }

pub fn Scores.new(names: [Text]) -> Scores {
  var scores = Scores {}
  for name in names {
    scores.tallies.put(key_of(name), Tally { name, is_latecomer: false })
  }

  scores
}

pub fn Scores.visit_tables(edit self, edit visitor: Visitor) {
  @tallies.visit(edit visitor)
  @pending.visit(edit visitor)
}

pub fn Scores.join(edit self, name: Str) {
  edit tally = @tallies.get_or_insert(key_of(name), Tally { name, is_latecomer: true })
  tally.name = name
  tally.has_left = false
}

pub fn Scores.leave(edit self, name: Str) {
  key = key_of(name)
  @tallies.at_to_edit(key).has_left = true

  // Otherwise, coming and going under new names would fill the table.
  is_sparing = @pending.any((_, spares) => spares.any(spare => spare.sparer == key))
  if not is_sparing and not @tallies.at(key).is_listed() { @tallies.remove(key) }
}

pub fn Scores.ship(edit self, name: Str, pieces: Size) {
  edit tally = @tallies.at_to_edit(key_of(name))
  tally.boxes += 1
  tally.pieces += pieces
}

pub fn Scores.snatch(edit self, name: Str) { @tallies.at_to_edit(key_of(name)).snatches += 1 }

pub fn Scores.let_by(edit self, tray: Int, sparer: Str, hopeful: Str) {
  spare = Spare { sparer: key_of(sparer), hopeful: key_of(hopeful) }
  @pending.get_or_insert(tray, []).push_unique(spare)
}

// Tray numbers come round again, and a fresh piece mustn't inherit the spares of one that fell.
pub fn Scores.forget_tray(edit self, tray: Int) { @pending.remove(tray) }

// Settles the spares on a piece that's been taken, and returns the names of those who earned one.
pub fn Scores.settle(edit self, tray: Int, taker: Str) -> List<Text> {
  spares = copy @pending.get(tray) else return []
  @pending.remove(tray)
  var thanked = List<Text>()
  for spare in spares {
    if spare.hopeful != key_of(taker) { continue }
    edit tally = @tallies.at_to_edit(spare.sparer)
    tally.spares += 1
    thanked.push(tally.name)
  }

  thanked
}

// The highest score comes first, and ties are in order of name.
pub fn Scores.ranked(self) -> List<Tally> {
  var keys = @tallies.keys_where((_, tally) => tally.is_listed())
  keys.sort()
  var tallies = keys.map(key => copy @tallies.at(key))
  tallies.sort_by_int(tally => -tally.score())
  tallies
}
