// Everyone who is connected, and what each has yet to be sent. Only a guest's own task writes to
// its socket, so a slow reader holds nobody up.
import shared_state { Table, Tx, Visitor }
import tasks
import ./line { GuestId }

pub const max_outbox_size = 64 << 10  // A guest who falls further behind is disconnected.
const output_added = tasks.Notify.new()

// If `is_last` is set, the connection ends once the text is sent.
pub data Outbox { text: Text = "", is_last: Bool = false }

pub type Guests { outboxes: Table<GuestId, Outbox>, quiet: Set<GuestId> = Set(), next_id: GuestId }

pub fn Guests.new() -> Guests { Guests { outboxes: Table(), next_id: 0 } }

pub fn Guests.visit_tables(edit self, edit visitor: Visitor) { @outboxes.visit(edit visitor) }

// Wakes when there's something to send to this guest.
pub fn doorbell(guest: GuestId) -> tasks.Notify { output_added.derive(guest) }

pub fn Guests.add(edit self) -> GuestId {
  guest = @next_id
  @next_id += 1
  @outboxes.put(guest, Outbox {})
  guest
}

pub fn Guests.remove(edit self, guest: GuestId) {
  @outboxes.remove(guest)
  @quiet.swap_remove(guest)
}

// A quiet guest isn't told of each tray that arrives.
pub fn Guests.is_quiet(self, guest: GuestId) -> Bool { @quiet.has(guest) }

pub fn Guests.toggle_quiet(edit self, edit tx: Tx, guest: GuestId) {
  if @is_quiet(guest) {
    @quiet.swap_remove(guest)
    @tell(edit tx, guest, "You'll see each tray arrive.")
  } else {
    @quiet.add(guest)
    @tell(edit tx, guest, "You won't see trays arrive. Press Enter to look.")
  }
}

pub fn Guests.tell(edit self, edit tx: Tx, guest: GuestId, message: Str) {
  if @outboxes.at(guest).is_last { return }
  edit outbox = @outboxes.at_to_edit(guest)
  outbox.is_last = outbox.text.size + message.size > max_outbox_size
  outbox.text.add(if outbox.is_last { "You fell too far behind." } else { message })
  outbox.text.add("\n")
  tx.wake_all(doorbell(guest))
}

pub fn Guests.announce(edit self, edit tx: Tx, message: Str) {
  for guest in @outboxes.keys() { @tell(edit tx, guest, message) }
}

pub fn Guests.show_out(edit self, edit tx: Tx, guest: GuestId) {
  @tell(edit tx, guest, "Goodbye.")
  @outboxes.at_to_edit(guest).is_last = true
}

pub fn Guests.has_output(self, guest: GuestId) -> Bool { @outboxes.at(guest).text != "" }

pub fn Guests.take_outbox(edit self, guest: GuestId) -> Outbox {
  replace(edit @outboxes.at_to_edit(guest), Outbox {})
}
