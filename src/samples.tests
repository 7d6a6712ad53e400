// What the tests of several modules share.
import ./carton { Carton, Order, Want }
import ./chocolate { Chocolate, Coat, Filling, Quality, Shape }
import ./line { Line, Packer }

// The order in SPEC.md: two dark pieces, no nuts and no matching shapes side by side.
pub const spec_order = Order {
  size: 3,
  wants: [Want { count: 2, quality: :coat(:dark) }],
  banned: :filling(:nut),
  apart: :shape,
}

// Reads a list such as "dark nut heart, -", where a dash is an empty place.
pub fn places(text: Str) -> List<Chocolate?> { text.split(',').map(part => place(part)) }

fn place(text: Str) -> Chocolate? {
  if text.trim() == "-" { return none }
  [coat, filling, shape] = text.words().list() else panic("a chocolate has three words")
  Chocolate {
    coat: Coat.from_name(coat) else panic("no such coat"),
    filling: Filling.from_name(filling) else panic("no such filling"),
    shape: Shape.from_name(shape) else panic("no such shape"),
  }
}

// The slow model: tries every way of laying some of the pieces in a row.
pub fn can_fill(order: Order, pieces: [Chocolate], row: [Chocolate?] = []) -> Bool {
  if row.size == order.size { return Carton { order, slots: copy row }.is_ready() }
  for i, piece in pieces {
    if can_fill(order, pieces[..i] + pieces[i + 1..], row + [some(piece)]) { return true }
  }

  false
}

// The same, but fast enough for a box of six: it gives up on a row that no more pieces could mend.
pub fn can_finish_box(carton: Carton, pieces: [Chocolate]) -> Bool {
  if carton.has_banned_piece() or carton.find_clash() is not none { return false }
  if carton.order.wants.any(want => carton.lack(want) > carton.empty_slots()) { return false }
  slot = carton.slots.find(none) else return carton.is_ready()
  var fuller = carton
  for i, piece in pieces {
    fuller.slots[slot] = piece
    if can_finish_box(fuller, pieces[..i] + pieces[i + 1..]) { return true }
  }

  false
}

// An order for one piece of each of these qualities.
pub fn wanting(qualities: [Quality]) -> Order {
  Order { size: qualities.size, wants: qualities.map(quality => Want { count: 1, quality }) }
}

pub fn staffed(orders: [Order]) -> Line {
  names = ["ann", "bob", "cy"]
  var line = Line(orders)
  for guest in 0..orders.size {
    _ = line.join(Packer { guest, name: names.get(guest) else "p{guest}" }, none)
  }

  line
}

// `belt` lists the pieces from position 0 on.
pub fn line_with(orders: [Order], belt: Str) -> Line {
  var line = staffed(orders)
  for piece in reverse places(belt) { line.step(piece else panic("the kitchen leaves no gaps")) }
  line
}
