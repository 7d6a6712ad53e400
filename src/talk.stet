// Handles one connection: it sends what's in the guest's outbox, and runs each line that they type.
import net
import rate_limit { Bucket, BucketLimit }
import shared_state
import tasks
import server/listener
import ./command
import ./game { Shared }
import ./guests
import ./line { GuestId }
import ./wording

const max_line_size = 512

// Lines that come faster than this wait their turn, so that nobody can drown out the others.
const pace = BucketLimit { n: 20, per: 1s, burst: 100 }

pub const options: listener.Options = listener.Options {
  max_connections: 1000,
  files_per_connection: 0,
  memory_per_connection: 3 * guests.max_outbox_size,
  idle_timeout: 15m,  // so that someone who has walked away gives up their station
  shutdown_timeout: 4s,
}

// However the connection ends, its Visit is dropped, and that frees the guest's station.
unique type Visit { guest: GuestId } cleanup disconnect(guest)

fn disconnect(guest: GuestId) {
  shared_state.change(Shared, (state, tx) => state.disconnect(edit tx, guest))
}

pub fn handle_connection(edit connection: listener.Connection) {
  visit = Visit { guest: shared_state.change(Shared, (state, tx) => state.connect(edit tx)) }
  var allowance = empty_allowance()
  doorbell = guests.doorbell(visit.guest)
  while send_outbox(edit connection, visit.guest) {
    input =
      connection.read_line_or(max_line_size, doorbell, () => has_output(visit.guest)) else continue
    while allowance.try_take(pace, Clock.monotonic()) is :wait(delay) {
      connection.flush()
      _ = doorbell.wait_until(delay, () => has_output(visit.guest))
      if tasks.is_canceled() or not send_outbox(edit connection, visit.guest) { return }
    }

    obey(visit.guest, input)
  }
}

// A burst has to be saved up, or hanging up and calling again would get around the pace.
fn empty_allowance() -> Bucket {
  now = Clock.monotonic()
  var allowance = Bucket.full(pace, now)
  _ = allowance.try_take_many(pace, now, pace.burst) catch _ { panic("it holds a whole burst") }
  allowance
}

// Returns false if that was the last that the guest will be sent.
fn send_outbox(edit connection: listener.Connection, guest: GuestId) -> Bool {
  outbox = shared_state.change(Shared, (state, _) => state.guests.take_outbox(guest))
  for text in outbox.earlier { connection.send(text.value) }
  connection.send(outbox.text)
  connection.mark_idle()
  not outbox.is_last
}

fn has_output(guest: GuestId) -> Bool {
  shared_state.read(Shared, state => state.guests.has_output(guest))
}

fn obey(guest: GuestId, input: [u8]) {
  request = command.parse(input) catch mistake { return refuse(guest, wording.mistake(mistake)) }
  shared_state.change(Shared, (state, tx) => state.run(edit tx, guest, request)) catch refusal {
    refuse(guest, wording.refusal(refusal))
  }
}

fn refuse(guest: GuestId, reason: Str) {
  shared_state.change(Shared, (state, tx) => state.guests.tell(edit tx, guest, "? {reason}"))
}

// The listener calls this whenever a connection ends, unless handle_connection returned normally.
pub fn send_goodbye(socket: net.Conn, reason: listener.EndReason) {
  match reason {
    :full => _ = Net.write(socket, "The factory is full. Try again later.\n")
    :draining => _ = Net.write(socket, "The factory is closing. Goodbye.\n")
    :idle => _ = Net.write(socket, "You've been silent for too long. Goodbye.\n")
    :too_long => _ = Net.write(socket, "That line is too long. Goodbye.\n")
    :stopped(_) | :closed | :aborted => {}
  }
}
