// Finds points on a hull's skin, and follows curves along it.
import ./hull { Hull, Point }
import ./piece { Piece }

// A curve is followed until the middle of each stretch is this near its chord, as a share of the
// hull's length. That's a hundredth of a millimeter on A4. A tight S bend can stray several times
// as far.
const tolerance = 1.0 / 20_000.0

// A longer chord could pass through the middle of an S bend, and so seem to fit it.
const longest_chord = 1.0 / 40.0

// A station cuts across the boat, a level lies flat, and a buttock stands along her length.
pub type Plane = station(x: Int) | level(z: Int) | buttock(y: Int)

pub fn Plane.has(self, point: Point) -> Bool {
  match self {
    :station(x) => point.x == x
    :level(z) => point.z == z
    :buttock(y) => point.y == y
  }
}

// Enough points to draw the curve in which a plane meets the hull, in no special order.
pub fn samples(hull: Hull, plane: Plane) -> List<Point> {
  match plane {
    :station(x) => {
      bottom = underside(hull, x, 0)
      [bottom] + follow(hull, bottom.z, hull.deck_height(x), z => side(hull, x, z))
    }
    :level(z) => level_pieces(hull, z).flat_map(piece => piece.side)
    :buttock(y) => {
      follow(
        hull,
        deck_end(hull, y, -1),
        deck_end(hull, y, hull.length + 1),
        x => underside(hull, x, y),
      )
    }
  }
}

// Two planes share a line. If that runs through the hull, it comes out at the side, at the bottom,
// or at both stern and bow, and `points` has each of those places that isn't above the deck.
pub spec fn has_crossings(points: [Point], hull: Hull, first: Plane, second: Plane) -> Bool {
  match (first, second) {
    (:station(x), :level(z)) => if hull.holds(Point { x, y: 0, z }) and z <= hull.deck_height(x) {
      points.has(Point { x, y: hull.half_breadth(x, z), z })
    }
    (:station(x), :buttock(y)) => if hull.holds(Point { x, y, z: hull.deck_height(x) }) {
      any point in points { point.x == x and point.y == y and hull.has_on_bottom(point) }
    }
    (:level(z), :buttock(y)) => if hull.holds(Point { x: hull.widest_x(), y, z }) {
      (any x: Int {
        hull.has_on_stern(Point { x, y, z })
          and has_unless_above_deck(points, hull, Point { x, y, z })
      })
        and (any x: Int {
          hull.has_on_bow(Point { x, y, z })
            and has_unless_above_deck(points, hull, Point { x, y, z })
        })
    }
    else => true
  }
}

spec fn has_unless_above_deck(points: [Point], hull: Hull, point: Point) -> Bool {
  point.z > hull.deck_height(point.x) or points.has(point)
}

// The points of the hull that lie in both planes. Each pair is answered in one order only.
pub fn meeting_points(hull: Hull, first: Plane, second: Plane) -> List<Point> {
  claim has_crossings(result, hull, first, second)
  claim every point in result { first.has(point) and second.has(point) }

  points: List<Point> = match (first, second) {
    (:station(x), :level(z)) => [side(hull, x, z)]
    (:station(x), :buttock(y)) => [underside(hull, x, y)]
    (:level(z), :buttock(y)) => [end(hull, y, z, -1), end(hull, y, z, hull.length + 1)]
    else => []
  }

  points.filter(point => hull.holds(point) and point.z <= hull.deck_height(point.x))
}

// The hull's outline at one height, from aft forward. Where the deck dips below that height, the
// stern and the bow are separate pieces.
pub fn level_pieces(hull: Hull, z: Int) -> List<Piece> {
  claim is_outline(result, hull, z) or (result.is_empty() and z > hull.depth())

  (stern, bow) = (end(hull, 0, z, -1), end(hull, 0, z, hull.length + 1))
  if z <= hull.depth() {
    return [Piece { side: [stern] + along_side(hull, z, stern.x, bow.x) + [bow] }]
  }

  var pieces = List<Piece>()
  if z <= hull.deck_height(stern.x) {
    square_end = deck_falls_to(hull, z, stern.x)
    pieces.push(Piece { side: [stern] + along_side(hull, z, stern.x, square_end) })
  }

  if z <= hull.deck_height(bow.x) {
    square_end = deck_falls_to(hull, z, bow.x)
    pieces.push(Piece { side: along_side(hull, z, square_end, bow.x) + [bow] })
  }

  pieces
}

// Below the dip in the deck an outline is one piece, from stern to bow. Above it there may be two.
pub spec fn is_outline(pieces: [Piece], hull: Hull, z: Int) -> Bool {
  1 <= pieces.size <= 2
    and (every piece in pieces {
      piece.side.size >= 3 and every point in piece.side { point.z == z }
    })
    and (if z <= hull.depth() {
      pieces.size == 1 and runs_from_stern_to_bow(pieces[0].side, hull)
    })
}

spec fn runs_from_stern_to_bow(points: [Point], hull: Hull) -> Bool {
  points.size >= 2
    and (if hull.holds(Point { x: hull.widest_x(), y: 0, z: points[0].z }) {
      hull.has_on_stern(points[0]) and hull.has_on_bow(points[points.size - 1])
    })
}

// The top edge of the hull, from the center of the stern round to the tip of the bow.
pub fn deck_edge(hull: Hull) -> List<Point> {
  (stern, bow) = (deck_end(hull, 0, -1), deck_end(hull, 0, hull.length + 1))
  edge = follow(hull, stern, bow, x => side(hull, x, hull.deck_height(x)))
  [underside(hull, stern, 0)] + edge + [underside(hull, bow, 0)]
}

fn along_side(hull: Hull, z: Int, from: Int, to: Int) -> List<Point> {
  claim result.size >= 2
  claim every point in result { point.z == z }

  follow(hull, from, to, x => side(hull, x, z))
}

// These three each fix two of a point's coordinates, and find the third.
fn side(hull: Hull, x: Int, z: Int) -> Point { Point { x, y: hull.half_breadth(x, z), z } }

fn underside(hull: Hull, x: Int, y: Int) -> Point {
  claim result.x == x and result.y == y and result.z <= hull.deck_height(x)
  claim if hull.holds(Point { x, y, z: hull.deck_height(x) }) { hull.has_on_bottom(result) }

  Point { x, y, z: last_inside(hull.deck_height(x), -1, z => hull.holds(Point { x, y, z })) }
}

fn end(hull: Hull, y: Int, z: Int, beyond: Int) -> Point {
  claim result.y == y and result.z == z
  claim if hull.holds(Point { x: hull.widest_x(), y, z }) {
    (if beyond < 0 { hull.has_on_stern(result) })
      and (if beyond > hull.length { hull.has_on_bow(result) })
  }

  Point { x: last_inside(hull.widest_x(), beyond, x => hull.holds(Point { x, y, z })), y, z }
}

// How far toward `beyond` the deck is still `y` wide.
fn deck_end(hull: Hull, y: Int, beyond: Int) -> Int {
  last_inside(hull.widest_x(), beyond, x => hull.holds(Point { x, y, z: hull.deck_height(x) }))
}

fn deck_falls_to(hull: Hull, z: Int, from: Int) -> Int {
  last_inside(from, hull.lowest_deck_x(), x => hull.deck_height(x) >= z)
}

// Halves the gap between a place that's inside and one that isn't, until they're neighbors.
fn last_inside(from: Int, toward: Int, is_inside: fn(Int) -> Bool) -> Int {
  var inside = from, outside = toward
  while (outside - inside).abs() > 1 {
    invariant from <= inside < outside <= toward
      or toward <= outside < inside <= from
      or from == inside == outside == toward
    invariant inside == from or is_inside(inside)
    invariant outside == toward or not is_inside(outside)

    middle = inside + (outside - inside) / 2
    if is_inside(middle) { inside = middle } else { outside = middle }
  }

  inside
}

// Takes points along a curve, closer together where it bends more.
fn follow(hull: Hull, from: Int, to: Int, point_at: fn(Int) -> Point) -> List<Point> {
  claim result.size >= 2
  claim every point in result {
    any at: Int { point == point_at(at) }
  }

  var points: List<Point> = [point_at(from)], reached = from
  var ahead: List<(Int, Point)> = [(to, point_at(to))]
  while ahead.pop() is some((next, point)) {
    invariant points.size >= 1 and points.size + ahead.size >= 2
    invariant every waiting in ahead { waiting.1 == point_at(waiting.0) }

    halfway = (reached + next) / 2
    middle = point_at(halfway)
    if halfway > reached and not is_straight(hull, points[points.size - 1], middle, point) {
      ahead.extend([(next, point), (halfway, middle)])
    } else {
      points.push(point)
      reached = next
    }
  }

  points
}

fn is_straight(hull: Hull, from: Point, middle: Point, to: Point) -> Bool {
  (chord, before, after) = (distance(from, to), distance(from, middle), distance(middle, to))
  if chord > longest_chord * F64(hull.length) { return false }
  if chord == 0.0 { return true }

  // The law of cosines gives how far along the chord the middle is, and Pythagoras how far off it.
  along = (before.powi(2) + chord.powi(2) - after.powi(2)) / (2.0 * chord)
  before.powi(2) - along.powi(2) <= (tolerance * F64(hull.length)).powi(2)
}

pub fn distance(a: Point, b: Point) -> F64 {
  (F64(a.x - b.x).powi(2) + F64(a.y - b.y).powi(2) + F64(a.z - b.z).powi(2)).sqrt()
}
