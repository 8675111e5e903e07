// Where the three views stand on the sheet, and where a point of the hull lands in each.
//
// They share one scale. The profile has the body plan beside it and the half breadth below it, so
// heights can be followed across the sheet and lengths down it.
import ./hull { Hull, Point }
import ./lines { Slice }
import ./outline { Spot }
import ./tracing { Plane }

pub const sheet_width = 1500.0
pub const sheet_height = 1000.0

const margin = 140.0
const gap_across = 70.0
const gap_down = 84.0
const middle_of_views = 490.0

pub table Aspect | title: Str {
  profile        | "Profile"
  half_breadth   | "Half breadth"
  body           | "Body plan"
}

pub data Layout {
  hull: Hull,
  scale: F64,
  stern_x: F64,
  keel_y: F64,
  // Where the boat's center plane is, in the half breadth and in the body plan.
  center_y: F64,
  center_x: F64,
}

pub fn Layout.new(hull: Hull) -> Layout {
  scale = (sheet_width - 2.0 * margin - gap_across) / F64(hull.length + 2 * hull.half_beam())
  (height, half_beam) = (F64(hull.height()) * scale, F64(hull.half_beam()) * scale)
  center_y = middle_of_views + (height + gap_down + half_beam) / 2.0
  Layout {
    hull,
    scale,
    stern_x: margin,
    keel_y: center_y - half_beam - gap_down,
    center_y,
    center_x: sheet_width - margin - half_beam,
  }
}

pub fn Layout.size(self, length: Int) -> F64 { F64(length) * @scale }

// By custom, a body plan has the bow's half on the right and the stern's on the left.
pub fn Layout.spot(self, aspect: Aspect, point: Point) -> Spot {
  (x, y, z) = (@size(point.x), @size(point.y), @size(point.z))
  match aspect {
    :profile => Spot { x: @stern_x + x, y: @keel_y - z }
    :half_breadth => Spot { x: @stern_x + x, y: @center_y - y }
    :body if point.x < @hull.widest_x() => Spot { x: @center_x - y, y: @keel_y - z }
    :body => Spot { x: @center_x + y, y: @keel_y - z }
  }
}

// A slice shows its curve in one view, and is a straight line in the other two.
pub table shows_curve(aspect: Aspect, plane: Plane) -> Bool {
  :profile      | :buttock(_) => true
  :half_breadth | :level(_)   => true
  :body         | :station(_) => true
  _             | _           => false
}

pub fn Layout.slice_path(self, aspect: Aspect, slice: Slice) -> Text {
  strokes = slice.curves(@hull).flat_map(curve => @strokes(aspect, curve))
  is_curve = shows_curve(aspect, slice.plane)
  strokes.map(spots => if is_curve { outline.open(spots) } else { edge_on(spots) }).join("")
}

pub fn Layout.deck_path(self, aspect: Aspect, edge: [Point]) -> Text {
  @strokes(aspect, edge).map(spots => outline.open(spots)).join("")
}

// A curve that runs from stern to bow takes two strokes in the body plan, one on each side.
fn Layout.strokes(self, aspect: Aspect, curve: [Point]) -> List<List<Spot>> {
  spots = curve.map(point => @spot(aspect, point))
  if aspect is not :body { return [spots] }
  split = curve.partition_point(point => point.x < @hull.widest_x())
  [spots[..split], spots[split..]]
}

fn edge_on(spots: [Spot]) -> Text {
  first = spots.min_by(spot => spot.x + spot.y) else return ""
  last = spots.max_by(spot => spot.x + spot.y) else return ""
  outline.open([first, last])
}

pub fn Layout.shape(self, aspect: Aspect, points: [Point]) -> Text {
  outline.closed(points.map(point => @spot(aspect, point)))
}
