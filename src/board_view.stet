// Puts the board into words.
import ./board { Board, Outlook, Row, has_advice_for }
import ./line { Line, station_reaching }
import ./view

part proofs/board_view

// The board is the same for everyone who looks at it.
pub fn whole(line: Line, board: Board) -> Text {
  boxes = line.boxes_shipped.with_noun("box", "boxes")
  var rows: List<Text> = ["THE BOARD: {boxes} shipped, {view.speed(line)}"]
  for row in board.rows {
    carton = line.stations[row.at].carton
    rows.push("{row.at + 1}. {line.name_at(row.at)}: {view.requirements(carton.order)}")
    rows.push("   {if carton.is_ready() { "ready to ship" } else { view.faults(carton) }}")
    if has_advice_for(line, row.at) { rows.push("   {advice(line, board, row)}") }
  }

  for position in 0..line.belt.size {
    note = hope_note(line, board, position, viewer: none) else continue
    rows.push("! {view.tray(line, position)}, {whereabouts(line, position)}, is {note}.")
  }

  rows.push(free_stations(line))
  rows.push(stocktake(line))
  rows.join("\n")
}

// The trays that are suggested to a station, as players see them.
fn suggested_labels(line: Line, board: Board, at: Size) -> List<Text> {
  board.suggestions(at).map(position => view.tray_label(line, position))
}

pub fn advice(line: Line, board: Board, row: Row) -> Text {
  labels = suggested_labels(line, board, row.at)
  var steps = List<Text>()
  if not labels.is_empty() { steps.push("pack {labels.join(" ")}") }
  for piece in row.to_give_up { steps.push("give up the {piece.name()}") }
  if labels.is_empty() {
    steps.push(if row.outlook is :can_finish { "arrange what's at hand" } else { "wait" })
  }

  "Suggested: {steps.join(", ")} ({outlook(row.outlook)})"
}

table outlook(kind: Outlook) -> Str {
  :can_finish => "enough to finish"
  :contested  => "the rest is spoken for"
  :waiting    => "the rest isn't on its way yet"
}

// Says whose only hope a piece is, if anyone's, to the packer at the station `viewer`.
pub fn hope_note(line: Line, board: Board, position: Size, viewer: Size?) -> Text? {
  hopefuls = board.hoping_for(position)
  if hopefuls.is_empty() { return none }
  owners = hopefuls.map(at => if some(at) == viewer { "your" } else { "{line.name_at(at)}'s" })
  note = "{owners.join(" and ")} only hope"
  if hopefuls.size == 1 { return note }

  taker = board.suggested_to[position] else panic("an only hope is always suggested to someone")
  "{note} (suggested to {recipient(taker, viewer)})"
}

// A name here could pass for one of the board's own words, such as "you" or "both".
fn recipient(taker: Size, viewer: Size?) -> Text {
  // Nobody reads that a piece is suggested to them unless it is.
  claim (result == "you") == (viewer == some(taker))

  if some(taker) == viewer { "you" } else { "station {taker + 1}" }
}

fn whereabouts(line: Line, position: Size) -> Text {
  at = station_reaching(position) else return "just out of the kitchen"
  packer = line.stations[at].packer else return "passing station {at + 1}"
  "in {packer.name}'s reach"
}

fn free_stations(line: Line) -> Text {
  var numbers = List<Text>()
  for at, station in line.stations {
    if station.is_free() { numbers.push("{at + 1}") }
  }

  "Free stations: {if numbers.is_empty() { "none" } else { numbers.join(" ") }}"
}

fn stocktake(line: Line) -> Text {
  stock = line.stocktake()
  "{line.made.count} made = {stock.on_belt} on the belt + {stock.held} held + {stock.boxed} boxed"
    + " + {stock.eaten} eaten + {stock.on_floor} on the floor"
}
