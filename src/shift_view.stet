// Puts a shift into words.
import ./shift { Shift }

pub fn length(shift: Shift) -> Text {
  "{shift.rounds.with_noun("round", "rounds")} of {shift.round_length.with_noun("step", "steps")}"
}

pub fn round(shift: Shift) -> Text { "round {shift.round} of {shift.rounds}" }
