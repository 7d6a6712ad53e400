import ./samples { places, spec_order }

expect requirements(spec_order) == "3 pieces, 2+ dark, no nut, no matching shapes side by side"

test "each kind of fault is named" {
  carton = Carton { order: spec_order, slots: places("-, dark nut star, milk mint star") }
  expect faults(carton)
    == "1 slot to fill; lacks 1 dark; mustn't have nut; slots 2 and 3 match in shape"
}
