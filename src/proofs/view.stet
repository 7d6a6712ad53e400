part of view

pub proof fn no_two_trays_share_a_label(line: Line, one: Size, other: Size) {
  require one < line.belt.size, other < line.belt.size, one != other
  claim tray_label(line, one) != tray_label(line, other)
}
