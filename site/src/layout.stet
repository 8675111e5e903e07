// Where the three views stand on the plan, and where a point of the hull lands in each.
//
// They share one scale. The profile has the body plan beside it and the half breadth below it, so
// heights can be followed across the plan and lengths down it.
import ./hull { Hull, Point, meter }
import ./lines { Slice }
import ./svg_path { Spot }
import ./tracing { Plane }

pub const plan_width = 1500.0
pub const plan_height = 1000.0

const margin = 140.0
const gap_across = 70.0
const gap_down = 84.0
const middle_of_views = 490.0

pub table Aspect | title: Str {
  profile        | "Profile"
  half_breadth   | "Half breadth"
  body           | "Body plan"
}

pub type Layout {
  pub readonly hull: Hull,
  pub readonly scale: F64,
  pub readonly stern_x: F64,
  pub readonly keel_y: F64,
  // Where the boat's center plane is, in the half breadth and in the body plan.
  pub readonly center_y: F64,
  pub readonly center_x: F64,
}
  claim 2e-5 <= @scale <= 2e-4
  claim 0.0 <= @stern_x <= plan_width and 0.0 <= @center_x <= plan_width
  claim 0.0 <= @keel_y <= plan_height and 0.0 <= @center_y <= plan_height

pub fn Layout.new(hull: Hull) -> Layout {
  claim identical(result.hull, hull)

  // The views are inside the frame, clear of each other, and between the title and the scale bar.
  spec breadth = result.size(hull.half_beam())
  claim result.stern_x >= 100.0 and result.center_x + breadth <= plan_width - 100.0
  claim result.stern_x + result.size(hull.length) + 50.0 <= result.center_x - breadth
  claim result.keel_y + 50.0 <= result.center_y - breadth
  claim result.keel_y - result.size(hull.height()) >= 202.0 and result.center_y <= 778.0

  scale = (plan_width - 2.0 * margin - gap_across) / F64(hull.length + 2 * hull.half_beam())
  (height, half_beam) = (F64(hull.height()) * scale, F64(hull.half_beam()) * scale)
  center_y = middle_of_views + (height + gap_down + half_beam) / 2.0
  Layout {
    hull,
    scale,
    stern_x: margin,
    keel_y: center_y - half_beam - gap_down,
    center_y,
    center_x: plan_width - margin - half_beam,
  }
}

pub fn Layout.size(self, length: Int) -> F64 { F64(length) * @scale }

// By custom, a body plan has the bow's half on the right and the stern's on the left.
pub fn Layout.spot(self, aspect: Aspect, point: Point) -> Spot {
  // A ruler finds two of the point's three measurements in each view, all at the one scale.
  claim if is_in_reach(point) {
    match aspect {
      :profile => @measures(result.x - @stern_x, point.x) and @measures(@keel_y - result.y, point.z)
      :half_breadth =>
        @measures(result.x - @stern_x, point.x) and @measures(@center_y - result.y, point.y)
      :body => {
        out = if point.x < @hull.widest_x() { @center_x - result.x } else { result.x - @center_x }
        @measures(out, point.y) and @measures(@keel_y - result.y, point.z)
      }
    }
  }

  (x, y, z) = (@size(point.x), @size(point.y), @size(point.z))
  match aspect {
    :profile => Spot { x: @stern_x + x, y: @keel_y - z }
    :half_breadth => Spot { x: @stern_x + x, y: @center_y - y }
    :body if point.x < @hull.widest_x() => Spot { x: @center_x - y, y: @keel_y - z }
    :body => Spot { x: @center_x + y, y: @keel_y - z }
  }
}

// No hull is longer than this.
spec fn is_in_reach(point: Point) -> Bool {
  0 <= point.x <= 28 * meter and 0 <= point.y <= 28 * meter and 0 <= point.z <= 28 * meter
}

pub proof fn hull_is_in_reach(hull: Hull, point: Point) {
  claim if hull.holds(point) and point.z <= hull.deck_height(point.x) { is_in_reach(point) }
}

spec fn Layout.measures(self, on_plan: F64, on_boat: Int) -> Bool {
  (on_plan - F64(on_boat) * @scale).abs() <= 1e-9
}

// Dividers carry a point's length, height and breadth from one view to the other that shows it.
pub proof fn views_agree(layout: Layout, point: Point) {
  require is_in_reach(point)
  claim layout.spot(:profile, point).x == layout.spot(:half_breadth, point).x
  claim layout.spot(:profile, point).y == layout.spot(:body, point).y
  claim (
    (layout.center_y - layout.spot(:half_breadth, point).y)
      - (layout.spot(:body, point).x - layout.center_x).abs()
  ).abs() <= 1e-8
}

// A slice shows its curve in one view, and is a straight line in the other two.
pub table shows_curve(aspect: Aspect, plane: Plane) -> Bool {
  :profile      | :buttock(_) => true
  :half_breadth | :level(_)   => true
  :body         | :station(_) => true
  _             | _           => false
}

pub fn Layout.slice_path(self, aspect: Aspect, slice: Slice) -> Text {
  strokes = slice.curves(@hull).flat_map(curve => @strokes(aspect, curve))
  is_curve = shows_curve(aspect, slice.plane)
  strokes.map(spots => if is_curve { svg_path.open(spots) } else { edge_on(spots) }).join("")
}

pub fn Layout.deck_path(self, aspect: Aspect, edge: [Point]) -> Text {
  @strokes(aspect, edge).map(spots => svg_path.open(spots)).join("")
}

// A curve that runs from stern to bow takes two strokes in the body plan, one on each side.
fn Layout.strokes(self, aspect: Aspect, curve: [Point]) -> List<List<Spot>> {
  spots = curve.map(point => @spot(aspect, point))
  if aspect is not :body { return [spots] }
  split = curve.partition_point(point => point.x < @hull.widest_x())
  [spots[..split], spots[split..]]
}

fn edge_on(spots: [Spot]) -> Text {
  first = spots.min_by(spot => spot.x + spot.y) else return ""
  last = spots.max_by(spot => spot.x + spot.y) else return ""
  svg_path.open([first, last])
}

pub fn Layout.shape(self, aspect: Aspect, points: [Point]) -> Text {
  svg_path.closed(points.map(point => @spot(aspect, point)))
}
