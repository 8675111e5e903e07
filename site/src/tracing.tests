import ./design { Design, Setting }
import ./fleet

expect last_inside(0, 100, n => n <= 37) == 37
expect last_inside(100, -1, n => n >= 0) == 0

test "a level is whole below the deck, and splits where the deck dips under it" {
  hull = Hull(fleet.design_of(:tug))
  stern_height = hull.deck_height(0)
  expect level_pieces(hull, hull.depth()).size == 1
  expect level_pieces(hull, stern_height - 1_000).size == 2
  expect level_pieces(hull, stern_height + 1_000) is [bow] and bow.side[0].x > hull.length / 2
  expect level_pieces(hull, hull.height() + 1_000).is_empty()
}

test "a buttock meets a level fore and aft, unless the level is too narrow for it" {
  hull = Hull(fleet.design_of(:yacht))
  buttock = Plane.buttock(hull.half_beam() / 2)
  expect meeting_points(hull, :level(hull.depth()), buttock) is [aft, fore] and aft.x < fore.x
  expect meeting_points(hull, :level(hull.depth() / 10), buttock).is_empty()
}

test "the chords between a station's samples stay by the surface" (design: Design, along: Setting) {
  hull = Hull(design)
  x = hull.length * (along + 5) / 110
  slack = hull.length / 2_000
  points = samples(hull, :station(x))
  for index in 1..points.size {
    (y, z) =
      ((points[index - 1].y + points[index].y) / 2, (points[index - 1].z + points[index].z) / 2)
    expect hull.holds(Point { x, y: max(y - slack, 0), z: z + slack })
    expect not hull.holds(Point { x, y: y + slack, z: z - slack })
  }
}

test "the deck's edge runs along the top of the side, from stern to bow" (design: Design) {
  hull = Hull(design)
  edge = deck_edge(hull)
  expect edge[0].y == 0 and edge[0].x < hull.length / 100
  expect edge[edge.size - 1].y == 0 and edge[edge.size - 1].x > hull.length * 99 / 100
  for index, point in edge {
    expect hull.has_on_skin(point) and 0 <= hull.deck_height(point.x) - point.z <= 1_000
    if index > 0 {
      expect distance(edge[index - 1], point) <= F64(hull.length) / 20.0
    }
  }
}
