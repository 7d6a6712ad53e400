test "an outbox that fills up says so, and takes no more news until it's sent" {
  var guests = Guests(), tx = Tx.for_test()
  guest = guests.add()
  for _ in 0..200 { guests.announce(edit tx, "x".repeat(500)) }
  outbox = guests.take_outbox(guest)
  expect not outbox.is_last and outbox.text.ends_with("x\nYou fell behind, and missed some news.\n")
  expect outbox.text.lines().size == 131
  guests.announce(edit tx, "more")
  expect guests.take_outbox(guest) == Outbox { text: "more\n" }
}

test "long news keeps its place, but a guest who hasn't read it misses any more" {
  var guests = Guests(), tx = Tx.for_test()
  guest = guests.add()
  long = "x".repeat(max_outbox_size + each(0, 1))
  for short in ["before", "after"] {
    guests.announce(edit tx, short)
    guests.announce_at_length(edit tx, Frozen.of(long))
  }

  outbox = guests.take_outbox(guest)
  expect outbox.earlier.map(text => text.value).join("") + outbox.text
    == "before\n{long}\nafter\nYou fell behind, and missed some news.\n"
}
