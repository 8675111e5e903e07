import ./design { Dial, Setting }
import ./fleet

test "the tug has the size that its sliders ask for" {
  hull = Hull(fleet.design_of(:tug))
  expect hull.length == 18 * meter
  expect hull.half_beam() == 3_006 * millimeter
  expect hull.depth() == 2_970 * millimeter
  expect hull.height() == 4_086 * millimeter
}

test "the beam, depth and height are the hull's extremes" (design: Design, along: Setting) {
  hull = Hull(design)
  x = hull.length * along / 100
  expect hull.depth() <= hull.deck_height(x) <= hull.height()
  expect hull.deck_height(hull.lowest_deck_x()) == hull.depth()
  expect hull.deck_height(hull.length) == hull.height()
  expect hull.half_breadth(x, hull.deck_height(x)) <= hull.half_beam()
  expect hull.half_breadth(hull.widest_x(), hull.depth()) == hull.half_beam()
}

test "a hull never narrows on the way up" (design: Design, along: Setting) {
  hull = Hull(design)
  x = hull.length * along / 100
  breadths = List.filled_by(41, step => hull.half_breadth(x, hull.deck_height(x) * step / 40))
  expect breadths == breadths.sorted()
}

test "the line of the stern doesn't go on below the overhang" {
  hull = Hull(Design { settings: [0; 10], weight: 1_000 })
  expect hull.half_breadth(hull.length / 20, 0) < 0
}

test "a hull never widens toward either end" (design: Design, up: Setting) {
  hull = Hull(design)
  z = hull.depth() * up / 100
  for end in [0, hull.length] {
    breadths =
      List.filled_by(41, step => hull.half_breadth(end + (hull.widest_x() - end) * step / 40, z))
    expect breadths == breadths.sorted()
  }
}

test "the two halves meet with no step or crease" (design: Design, up: Setting) {
  hull = Hull(design)
  (x, z) = (hull.widest_x(), hull.depth() * up / 100)
  for beside in [x - millimeter, x + millimeter] {
    expect (hull.half_breadth(beside, z) - hull.half_breadth(x, z)).abs() <= 3
  }
}

test "every slider changes the surface" {
  dial = Dial.all[each(0..Dial.all.size)]
  var design = fleet.design_of(:cutter)
  design.set(dial, 0)
  before = samples(Hull(design))
  design.set(dial, 100)
  expect samples(Hull(design)) != before
}

fn samples(hull: Hull) -> List<Int> {
  List.filled_by(10, step => hull.half_breadth(hull.length * step / 10, hull.depth() * 4 / 5))
}
