// Describes the line to players. They count stations and slots from 1.
import ./line { Line, reach_end, reach_start }

// A tray's number and what's on it, as in "#42 dark nut heart".
pub fn tray(line: Line, position: Size) -> Text {
  contents = line.belt[position]?.name() else "-"
  "#{line.tray_number(position).zero_pad(2)} {contents}"
}

// What a packer sees from their station.
pub fn station(line: Line, at: Size) -> Text {
  var rows: List<Text> = ["STATION {at + 1}: {line.name_at(at)}", "In reach:"]
  for position in reach_start(at)..reach_end(at) {
    steps_left = (reach_end(at) - position).with_noun("step", "steps")
    rows.push("  {tray(line, position).pad_end(24)} gone in {steps_left}")
  }

  rows.push(hand(line, at))
  rows.join("\n")
}

// What a packer is told when a step brings a tray into reach.
pub fn arrival(line: Line, at: Size) -> Text { "> {tray(line, reach_start(at))}" }

pub fn hand(line: Line, at: Size) -> Text { "Hand: {line.stations[at].hand?.name() else "empty"}" }
