import ./design { Dial }
import ./fleet
import ./test_helpers/designs { extreme_designs }

// How far a point is past a plane, which is negative if it's short of it.
fn offset(plane: Plane, point: Point) -> Int {
  match plane {
    :station(x) => point.x - x
    :level(z) => point.z - z
    :buttock(y) => point.y - y
  }
}

// It's proved that slices share a point where their planes cross on the hull. That leaves a plane
// which misses the hull, and a curve which crosses a plane once more without a point there, runs on
// above the deck, or has a stretch missing.
fn expect_sound(plan: Plan) {
  hull = plan.lines.hull
  for slice in plan.lines.slices {
    expect slice.points.size >= 2
    expect slice.points.all(point => point.z <= hull.deck_height(point.x))
    expect slice.curves(hull).flat_map(curve => curve) == slice.points
    for curve in slice.curves(hull) {
      for index in 1..curve.size {
        (from, to) = (curve[index - 1], curve[index])
        expect tracing.distance(from, to) <= F64(hull.length) / 20.0
        for other in plan.lines.slices {
          expect offset(other.plane, from) * offset(other.plane, to) >= 0
        }
      }

      // A curve ends only at the center plane or at the deck.
      for end in [curve[0], curve[curve.size - 1]] {
        expect end.y == 0 or 0 <= hull.deck_height(end.x) - end.z <= millimeter
      }
    }
  }
}

test "slices are whole, and have a point wherever they cross" (design: Design) {
  expect_sound(Plan(design))
}

test "each extreme boat's slices are whole, and have a point wherever they cross" {
  set_time_limit(120s)
  for design in extreme_designs() { expect_sound(Plan(design)) }
}

test "the tug is cut at even spaces" {
  plan = Plan(fleet.design_of(:tug))
  planes = Map.of(
    List.filled_by(plan.names.size, index => index),
    index => (plan.names[index], plan.lines.slices[index].plane),
  )
  expect planes.size == 15 + 9 + 4 + 2
  expect planes.get(:station(1)) == :station(16_875_000)
  expect planes.get(:station(15)) == :station(1_125_000)
  expect planes.get(:level(9)) == :level(3_564_000)
  expect planes.get(:buttock(4)) == :buttock(2_404_800)
}

test "one kilogram past her capacity, a boat loses her waterline" {
  tug = fleet.design_of(:tug)
  capacity = Plan(tug).buoyancy.capacity()
  awash = Plan(Design { ..tug, weight: capacity })
  expect awash.flotation == :afloat(2_970) and awash.names.has(:waterline)
  expect_sound(awash)

  sunk = Plan(Design { ..tug, weight: capacity + 1 })
  expect sunk.flotation == :swamped and not sunk.names.has(:waterline)
}
