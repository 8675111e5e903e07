import ./hull { meter }

// A millimeter of this model is 58,333 and a third micrometers of the boat.
const cutter = Scale { boat_length: 14 * meter, model_mm: 240 }

test "a length on the model is rounded up or down on the boat, unless it's exact" {
  expect cutter.from_mm_rounded_up(1) == 58_334 and cutter.from_mm_rounded_down(1) == 58_333
  expect cutter.from_mm_rounded_up(3) == 175_000 and cutter.from_mm_rounded_down(3) == 175_000
  expect cutter.from_tenths_rounded_up(2) == 11_667 and cutter.from_tenths_rounded_down(2) == 11_666
}

test "a length on the boat is exact on the model, or is rounded the way that's asked" {
  expect cutter.to_mm(87_500) == 1.5
  expect cutter.to_mm_rounded_up(175_000) == 3 and cutter.to_mm_rounded_up(175_001) == 4
  expect cutter.to_tenths_rounded_down(87_499) == 14 and cutter.to_tenths_rounded_down(87_500) == 15
  expect cutter.to_nearest_mm(87_499) == 1 and cutter.to_nearest_mm(87_500) == 2
}
