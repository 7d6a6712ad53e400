test "an outbox that fills up ends with a last word, and grows no more" {
  var guests = Guests(), tx = Tx.for_test()
  guest = guests.add()
  for _ in 0..200 { guests.announce(edit tx, "x".repeat(500)) }
  outbox = guests.take_outbox(guest)
  expect outbox.is_last and outbox.text.ends_with("x\nYou fell too far behind.\n")
  expect outbox.text.lines().size == 131
}
