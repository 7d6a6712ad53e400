// What a packer sees from their station, with the board's notes on it.
import ./board { Board, has_advice_for }
import ./board_view
import ./line { GuestId, Line, reach_end, reach_start }
import ./view

pub fn whole(line: Line, board: Board, at: Size) -> Text {
  var rows: List<Text> = ["STATION {at + 1}: {line.name_at(at)}", "In reach:"]
  for position in reach_start(at)..reach_end(at) {
    var row = "  {view.tray(line, position).pad_end(24)} gone in {reach_end(at) - position}"
    row.add(pointer(board, position, at))
    if board_view.hope_note(line, board, position, viewer: at) is some(note) {
      row.add("  ! {note}")
    }

    rows.push(row)
  }

  rows.push("Order: {view.requirements(line.stations[at].carton.order)}")
  rows.push(bench(line, board, at))
  rows.join("\n")
}

// The packer's box, and what to do next.
pub fn bench(line: Line, board: Board, at: Size) -> Text {
  if not has_advice_for(line, at) { return view.bench(line, at) }
  row = board.rows.first_where(row => row.at == at) else panic("the station has no packer")
  "{view.bench(line, at)}\n{board_view.advice(line, board, row)}"
}

// What a packer is told when a step brings a tray into reach.
pub fn arrival(line: Line, board: Board, at: Size) -> Text {
  "> {view.tray(line, reach_start(at))}{pointer(board, reach_start(at), at)}"
}

fn pointer(board: Board, position: Size, at: Size) -> Text {
  claim (result != "") == (board.suggested_to.get(position) == some(some(at)))

  if board.suggestions(at).has(position) { "  <- for you" } else { "" }
}

pub data Alert { guest: GuestId, text: Text }

// One for each only hope that's in a packer's reach. It stays equal as its tray moves along.
pub fn alerts(line: Line, board: Board) -> List<Alert> {
  var found = List<Alert>()
  for at, station in line.stations {
    packer = station.packer else continue
    for position in reach_start(at)..reach_end(at) {
      note = board_view.hope_note(line, board, position, viewer: at) else continue
      text = "! {view.tray(line, position)}, in your reach, is {note}."
      found.push(Alert { guest: packer.guest, text })
    }
  }

  found
}
