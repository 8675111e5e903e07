import ./design { Design, Setting }
import ./fleet

test "a boat sinks to the first millimeter that carries her" {
  buoyancy = Buoyancy { slabs: [400_000, 600_000, 1_000_000] }
  expect buoyancy.float(1_000) == :afloat(2)
  expect buoyancy.float(1_001) == :afloat(3)
  expect buoyancy.float(2_000) == :afloat(3)
  expect buoyancy.float(2_001) == :swamped
  expect buoyancy.capacity() == 2_000
}

expect Buoyancy { slabs: [] }.float(1_000) == :swamped

// A second way to weigh the water: add up small boxes, on a grid that the real code doesn't use.
fn kilograms_below(hull: Hull, height: Int) -> F64 {
  (along, up) = (151, 43)
  var cubic_meters = 0.0
  for i in 0..along {
    for j in 0..up {
      y = hull.half_breadth(
        hull.length * (2 * i + 1) / (2 * along),
        height * (2 * j + 1) / (2 * up),
      )
      if y < 0 { continue }
      cubic_meters += 2.0 * F64(y) * F64(hull.length / along) * F64(height / up) / 1e18
    }
  }

  cubic_meters * 1025.0
}

// A draft is in whole millimeters, so the weight should lie between it and the one before.
fn expect_balance(hull: Hull, weight: Kilograms) {
  :afloat(draft) = Buoyancy(hull).float(weight) else panic("she should carry that")
  expect kilograms_below(hull, draft * millimeter) >= 0.99 * F64(weight)
  expect kilograms_below(hull, (draft - 1) * millimeter) <= 1.01 * F64(weight)
}

test "the water below the waterline weighs what the boat does" (design: Design, load: Setting) {
  hull = Hull(design)
  expect_balance(hull, 1_000 + (Buoyancy(hull).capacity() - 1_000) * load / 100)
}

test "a large, light boat displaces her weight, though she floats on little more than her keel" {
  settings: [Setting; 10] =
    each([78, 100, 0, 0, 87, 0, 0, 0, 0, 0], [100, 0, 100, 100, 0, 0, 100, 100, 100, 0])
  weight = each(1..=12) * 1_000
  expect_balance(Hull(Design { settings, weight }), weight)
}

test "the boats from tug to yacht all float, with a fair side above the water" {
  design = fleet.design_at(each(0..=12) * 10)
  buoyancy = Buoyancy(Hull(design))
  :afloat(draft) = buoyancy.float(design.weight) else panic("she's swamped")
  expect 55 <= draft * 100 / buoyancy.slabs.size <= 78
}
