// A box of chocolates, and the order that it has to meet. (The prelude has the name Box.)
import ./chocolate { Aspect, Chocolate, Quality }

pub type SlotCount = Int where 1 <= it <= 6

// At least `count` pieces have this quality. A piece counts toward every want that it suits.
pub data Want { count: SlotCount, quality: Quality }

pub data Order {
  size: SlotCount,
  wants: List<Want> = [],
  banned: Quality? = none,  // No piece has this.
  apart: Aspect? = none,    // No two pieces side by side match in this.
}

// The slots are in one row.
pub data Carton { order: Order, slots: List<Chocolate?> } where slots.size == order.size

pub fn Carton.new(take order: Order) -> Carton {
  Carton { slots: List.filled(order.size, none), order }
}

// What the customer is promised.
pub spec fn meets(slots: [Chocolate?], order: Order) -> Bool {
  slots.size == order.size
    and (every slot in slots { slot is not none })
    and (every want in order.wants {
      slots.count(slot => slot is some(piece) and piece.has(want.quality)) >= want.count
    })
    and (every slot in slots {
      if slot is some(piece) and order.banned is some(banned) { not piece.has(banned) }
    })
    and every i in 1..slots.size {
      if order.apart is some(aspect) and slots[i - 1] is some(left) and slots[i] is some(right) {
        left.quality(aspect) != right.quality(aspect)
      }
    }
}

pub fn Order.bans(self, piece: Chocolate) -> Bool { @banned is some(banned) and piece.has(banned) }

// Whether these two can't lie side by side.
pub fn Order.separates(self, one: Chocolate, other: Chocolate) -> Bool {
  @apart is some(aspect) and one.quality(aspect) == other.quality(aspect)
}

pub fn Carton.filled_slots(self) -> Size { @slots.count(slot => slot is not none) }
pub fn Carton.empty_slots(self) -> Size { @slots.count(slot => slot is none) }

// How many more pieces it takes to meet this want.
pub fn Carton.lack(self, want: Want) -> Int {
  max(want.count - @slots.count(slot => slot is some(piece) and piece.has(want.quality)), 0)
}

pub fn Carton.has_banned_piece(self) -> Bool {
  @slots.any(slot => slot is some(piece) and @order.bans(piece))
}

// The first slot whose piece can't lie beside the one before it.
pub fn Carton.find_clash(self) -> Size? {
  for i in 1..@slots.size {
    if @slots[i - 1] is some(left) and @slots[i] is some(right) and @order.separates(left, right) {
      return i
    }
  }

  none
}

pub fn Carton.is_ready(self) -> Bool {
  claim result == meets(@slots, @order)

  @empty_slots() == 0
    and @order.wants.all(want => @lack(want) == 0)
    and not @has_banned_piece()
    and @find_clash() is none
}
