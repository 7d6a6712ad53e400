// A shift is a match, with one round for each packer who was there at its start.
import ./scores { Scores }

// In steps of the belt.
pub type RoundLength = Int where 1 <= it <= 200
pub const default_round_length = 40

pub type Shift {
  pub readonly rounds: Size,
  pub readonly round_length: RoundLength,
  pub readonly round: Size = 1,
  pub readonly bell_in: RoundLength,  // the steps that are left in this round
  pub scores: Scores,
}

pub type Bell = next_round | last

pub fn Shift.new(names: [Text], round_length: RoundLength) -> Shift {
  Shift { rounds: names.size, round_length, bell_in: round_length, scores: Scores(names) }
}

// Counts a step of the belt, and returns the bell that follows it, if one does.
pub fn Shift.step(edit self) -> Bell? {
  if @bell_in > 1 {
    @bell_in -= 1
    return none
  }

  if @round >= @rounds { return :last }
  @round += 1
  @bell_in = @round_length
  :next_round
}
