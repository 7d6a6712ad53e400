test "an order's wants overlap by one piece at most" (seed: Int) {
  var kitchen = Kitchen(seed)
  order = kitchen.make_order()
  expect order.wants.sum(want => want.count) <= order.size + 1
}
