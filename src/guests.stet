// Everyone who is connected, and what each has yet to be sent. Only a guest's own task writes to
// its socket, so a slow reader holds nobody up.
import shared_state { Table, Tx, Visitor }
import tasks
import ./line { GuestId }

pub const max_outbox_size = 64 << 10  // A guest who falls further behind misses news.
const output_added = tasks.Notify.new()

pub data Outbox {
  earlier: List<Frozen<Text>> = [],  // This is sent before the text, and guests may share it.
  text: Text = "",
  is_full: Bool = false,  // No more news is added.
  is_last: Bool = false,  // The connection ends once the text is sent.
}

fn Outbox.takes_news(self) -> Bool { not @is_full and not @is_last }
fn Outbox.has_room_for(self, message: Str) -> Bool { @text.size + message.size <= max_outbox_size }

pub type Guests { outboxes: Table<GuestId, Outbox>, quiet: Set<GuestId> = Set(), next_id: GuestId }

pub fn Guests.new() -> Guests { Guests { outboxes: Table(), next_id: 0 } }

pub fn Guests.visit_tables(edit self, edit visitor: Visitor) { @outboxes.visit(edit visitor) }

// Wakes when there's something to send to this guest.
pub fn doorbell(guest: GuestId) -> tasks.Notify { output_added.derive(guest) }

pub fn Guests.add(edit self) -> GuestId {
  guest = @next_id
  @next_id += 1
  @outboxes.put(guest, Outbox {})
  guest
}

pub fn Guests.remove(edit self, guest: GuestId) {
  @outboxes.remove(guest)
  @quiet.swap_remove(guest)
}

// A quiet guest isn't told of each tray that arrives.
pub fn Guests.is_quiet(self, guest: GuestId) -> Bool { @quiet.has(guest) }

pub fn Guests.toggle_quiet(edit self, edit tx: Tx, guest: GuestId) {
  if @is_quiet(guest) {
    @quiet.swap_remove(guest)
    @tell(edit tx, guest, "You'll see each tray arrive.")
  } else {
    @quiet.add(guest)
    @tell(edit tx, guest, "You won't see trays arrive. Press Enter to look.")
  }
}

// For replies. These can't pile up, since a guest's outbox is sent before their next line is read.
pub fn Guests.tell(edit self, edit tx: Tx, guest: GuestId, message: Str) {
  @outboxes.at_to_edit(guest).text.add("{message}\n")
  tx.wake_all(doorbell(guest))
}

// For what a guest didn't ask for. Others decide how much there is, so too much is just left out.
pub fn Guests.tell_news(edit self, edit tx: Tx, guest: GuestId, message: Str) {
  outbox = @outboxes.at(guest)
  if not outbox.takes_news() { return }
  if outbox.has_room_for(message) { return @tell(edit tx, guest, message) }
  @tell(edit tx, guest, "You fell behind, and missed some news.")
  @outboxes.at_to_edit(guest).is_full = true
}

pub fn Guests.announce(edit self, edit tx: Tx, message: Str) {
  for guest in @outboxes.keys() { @tell_news(edit tx, guest, message) }
}

// For news that may be too long even for a guest who isn't behind. An outbox can hold one such
// message beyond its limit, and they all share one copy of it.
pub fn Guests.announce_at_length(edit self, edit tx: Tx, message: Frozen<Text>) {
  for guest in @outboxes.keys() {
    edit outbox = @outboxes.at_to_edit(guest)
    if outbox.takes_news()
        and outbox.earlier.is_empty()
        and not outbox.has_room_for(message.value) {
      outbox.earlier = [Frozen.of(replace(edit outbox.text, "\n")), message]
      tx.wake_all(doorbell(guest))
    } else {
      @tell_news(edit tx, guest, message.value)
    }
  }
}

pub fn Guests.show_out(edit self, edit tx: Tx, guest: GuestId) {
  @tell(edit tx, guest, "Goodbye.")
  @outboxes.at_to_edit(guest).is_last = true
}

pub fn Guests.has_output(self, guest: GuestId) -> Bool { @outboxes.at(guest).text != "" }

pub fn Guests.take_outbox(edit self, guest: GuestId) -> Outbox {
  replace(edit @outboxes.at_to_edit(guest), Outbox {})
}
