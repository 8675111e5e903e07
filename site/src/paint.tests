// Tries the rule for the waterline on its own. paint_on_page.tests reads it back from the page.
import ./design { Design, Kilograms }
import ./fleet
import ./model { Stock }

fn waterline_of(design: Design, stock: Stock) -> Waterline? {
  plan = Plan(design)
  waterline_on(Model(plan.lines.hull, stock), plan)
}

// She's 14 m long.
fn cutter(weight: Kilograms) -> Design { Design { ..fleet.design_of(:cutter), weight } }

test "a waterline's half millimeter goes up, but the paint goes by the exact height" {
  // This draft is 22.5 mm on the model, and the middle of layer 12 is at 23 mm.
  expect Plan(cutter(30_000)).flotation == :afloat(2100)
  expect waterline_of(cutter(30_000), Stock { length_cm: 15, thickness_tenths: 20 })
    == Waterline { height_mm: 23, bottom_layers: 11 }
}

test "a layer whose middle is just at the waterline is painted" {
  // This draft is 37 mm on the model, which is 18 and a half layers.
  expect Plan(cutter(29_000)).flotation == :afloat(2072)
  expect waterline_of(cutter(29_000), Stock { length_cm: 25, thickness_tenths: 20 })
    == Waterline { height_mm: 37, bottom_layers: 19 }
}

test "a layer whose middle is a hair above the waterline is bare" {
  // This draft is 52.2493 mm on the model, and the middle of layer 48 is at 52.25 mm.
  expect Plan(cutter(25_700)).flotation == :afloat(1977)
  expect waterline_of(cutter(25_700), Stock { length_cm: 37, thickness_tenths: 11 })
    == Waterline { height_mm: 52, bottom_layers: 47 }
}

test "she has a waterline up to her capacity, and none past it" {
  // At 51.71 t the sea is at the dip in her deck, which is 45.6 mm up.
  expect waterline_of(cutter(51_710), Stock {}) == Waterline { height_mm: 46, bottom_layers: 15 }
  expect waterline_of(cutter(51_720), Stock {}) is none
}

test "awash with the flattest deck, the coarsest model is all bottom" {
  // She's 33 mm deep and 36 mm high, so the middle of her top layer is level with the deck's dip.
  var design = cutter(1_000)
  design.set(:depth, 100)
  design.set(:sheer, 0)
  design.weight = Plan(design).buoyancy.capacity()
  expect waterline_of(design, Stock { length_cm: 15, thickness_tenths: 60 })
    == Waterline { height_mm: 33, bottom_layers: 6 }
}

test "the words on paint name no layer, one layer or several" {
  expect [0, 1, 2].map(layers => Waterline { height_mm: 4, bottom_layers: layers }.words()) == [
    "Her waterline is 4 mm above the keel.",
    "Her waterline is 4 mm above the keel. Paint layer 1 dark red.",
    "Her waterline is 4 mm above the keel. Paint layers 1 to 2 dark red.",
  ]
}
