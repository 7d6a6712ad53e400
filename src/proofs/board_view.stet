part of board_view

pub proof fn no_label_is_suggested_twice(line: Line, board: Board, one: Size, other: Size) {
  require board.suggested_to.size == line.belt.size, one != other
  claim every label in suggested_labels(line, board, one) {
    not suggested_labels(line, board, other).has(label)
  }
}
