// Puts a shift into words.
import ./scores { Scores }
import ./shift { Shift }

pub fn length(shift: Shift) -> Text {
  "{shift.rounds.with_noun("round", "rounds")} of {shift.round_length.with_noun("step", "steps")}"
}

pub fn round(shift: Shift) -> Text { "round {shift.round} of {shift.rounds}" }

pub fn standings(shift: Shift) -> Text {
  with_places("SHIFT: {round(shift)}, bell in {shift.bell_in}", shift.scores)
}

pub fn final_standings(scores: Scores) -> Text { with_places("SHIFT OVER", scores) }

fn with_places(heading: Str, scores: Scores) -> Text {
  ranked = scores.ranked()
  var text = Text(heading), place = 1
  for index, tally in ranked {
    if index > 0 and tally.score() < ranked[index - 1].score() { place = index + 1 }
    counts = "shipped {tally.boxes}, spared {tally.spares}, snatched {tally.snatches}"
    text.add("\n{place}. {tally.name}: score {tally.score()} ({counts})")
  }

  text
}
