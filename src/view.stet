// Describes the line to players. They count stations and slots from 1.
import ./carton { Carton, Order }
import ./line { Line }

part proofs/view

// A tray's number and what's on it, as in "#42 dark nut heart".
pub fn tray(line: Line, position: Size) -> Text {
  contents = line.belt[position]?.name() else "-"
  "{tray_label(line, position)} {contents}"
}

pub fn tray_label(line: Line, position: Size) -> Text {
  "#{line.tray_number(position).zero_pad(2)}"
}

pub fn hand(line: Line, at: Size) -> Text { "Hand: {line.stations[at].hand?.name() else "empty"}" }

// A packer's box, what's wrong with it, and anything that they hold.
pub fn bench(line: Line, at: Size) -> Text {
  carton = line.stations[at].carton
  var text = "Box:"
  for index, slot in carton.slots { text.add(" {index + 1}[{slot?.name() else " "}]") }
  text.add(if carton.is_ready() { "\n  Ready! Type `ship`." } else { "\n  {faults(carton)}" })
  if line.stations[at].hand is not none { text.add("\n{hand(line, at)}") }
  text
}

pub fn requirements(order: Order) -> Text {
  var parts: List<Text> = [order.size.with_noun("piece", "pieces")]
  for want in order.wants { parts.push("{want.count}+ {want.quality.word()}") }
  if order.banned is some(banned) { parts.push("no {banned.word()}") }
  if order.apart is some(aspect) { parts.push("no matching {aspect.name}s side by side") }
  parts.join(", ")
}

// What keeps a box from shipping.
pub fn faults(carton: Carton) -> Text {
  order = carton.order
  var lacks = List<Text>(), parts = List<Text>()
  if carton.empty_slots() > 0 {
    parts.push("{carton.empty_slots().with_noun("slot", "slots")} to fill")
  }

  for want in order.wants {
    if carton.lack(want) > 0 { lacks.push("{carton.lack(want)} {want.quality.word()}") }
  }

  if not lacks.is_empty() { parts.push("lacks {lacks.join(", ")}") }
  if order.banned is some(banned) and carton.has_banned_piece() {
    parts.push("mustn't have {banned.word()}")
  }

  if order.apart is some(aspect) and carton.find_clash() is some(slot) {
    parts.push("slots {slot} and {slot + 1} match in {aspect.name}")
  }

  parts.join("; ")
}

pub fn speed(line: Line) -> Text { "{line.speed} steps a minute" }
