import ./samples { places, spec_order }

fn packed(text: Str) -> Carton { Carton { order: spec_order, slots: places(text) } }

test "a box that meets every requirement is ready, even with more than was asked" {
  expect packed("dark mint heart, milk mint star, dark cherry heart").is_ready()
  expect packed("dark mint heart, dark mint star, dark cherry heart").is_ready()
}

test "any one fault holds a box back" {
  expect not packed("dark mint heart, -, dark cherry heart").is_ready()
  expect not packed("dark mint heart, milk mint star, white cherry heart").is_ready()
  expect not packed("dark mint heart, milk nut star, dark cherry heart").is_ready()
  expect not packed("dark mint heart, dark cherry heart, milk mint star").is_ready()
  expect not packed("milk mint star, dark mint heart, dark cherry heart").is_ready()
}

test "pieces clash only in the aspect that the order names" {
  slots = places("dark nut star, dark mint heart, milk mint round, white nut round")
  (apart, slot) = each((Aspect.coat, 1), (Aspect.filling, 2), (Aspect.shape, 3))
  expect Carton { order: Order { size: 4, apart }, slots }.find_clash() == slot
  expect Carton { order: Order { size: 4 }, slots }.is_ready()
}

test "one piece counts toward each want that it suits" {
  wants: List<Want> = [
    Want { count: 1, quality: :filling(:mint) },
    Want { count: 1, quality: :shape(:star) },
  ]
  order = Order { size: 1, wants }
  expect Carton { order, slots: places("milk mint star") }.is_ready()
  expect not Carton { order, slots: places(each("milk mint heart", "milk nut star")) }.is_ready()
}
