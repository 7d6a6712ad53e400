// A shift is a match, with one round for each packer who was there at its start.
import shared_state { Table, Visitor }
import ./line { GuestId }
import ./scores { Scores }

// In steps of the belt.
pub type RoundLength = Int where 1 <= it <= 200
pub const default_round_length = 40

pub type Shift {
  pub readonly rounds: Size,
  pub readonly round_length: RoundLength,
  pub readonly round: Size = 1,
  pub readonly bell_in: RoundLength,  // the steps that are left in this round
  pub scores: Scores,

  // The name of each guest who has left a station in this shift, until they rejoin or hang up.
  pub absentees: Table<GuestId, Text> = Table(),
}
  claim 1 <= @round <= @rounds and @bell_in <= @round_length

pub spec fn Shift.steps_done(self) -> Int { @round * @round_length - @bell_in }

pub type Bell = next_round | last

pub fn Shift.new(names: [Text], round_length: RoundLength) -> Shift {
  require not names.is_empty()
  claim result.rounds == names.size and result.round_length == round_length
  claim result.steps_done() == 0

  Shift { rounds: names.size, round_length, bell_in: round_length, scores: Scores(names) }
}

pub fn Shift.visit_tables(edit self, edit visitor: Visitor) {
  @scores.visit_tables(edit visitor)
  @absentees.visit(edit visitor)
}

// Counts a step of the belt, and returns the bell that follows it, if one does.
pub fn Shift.step(edit self) -> Bell? {
  claim @rounds == old @rounds and @round_length == old @round_length
  claim (result is not none) == (((old self).steps_done() + 1) % @round_length == 0)
  claim (result is some(:last)) == ((old self).steps_done() + 1 == @rounds * @round_length)
  claim result is some(:last) or @steps_done() == (old self).steps_done() + 1

  if @bell_in > 1 {
    @bell_in -= 1
    return none
  }

  if @round == @rounds { return :last }
  @round += 1
  @bell_in = @round_length
  :next_round
}
