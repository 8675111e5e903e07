import test_tabs { BrowserTab, css, open_tab }
import ./design { Design, Setting }
import ./hull { Hull, Point }
import ./svg_path { Spot }
import ./test_helpers/drawings { bounds, number_in, slice, strokes_of }
import ./test_helpers/page { open_boat }

with test_tabs

// The heights at which a curve meets an upright line, and the same for a flat one.
fn ys_at(curve: [Spot], x: F64) -> List<F64> {
  curve.filter(spot => spot.x == x).map(spot => spot.y)
}

fn xs_at(curve: [Spot], y: F64) -> List<F64> {
  curve.filter(spot => spot.y == y).map(spot => spot.x)
}

// Returns how many crossings there were to compare.
fn expect_alike(first: [F64], second: [F64]) -> Int {
  expect first.all(a => second.any(b => a.is_near(b, 0.3)))
  expect second.all(b => first.any(a => a.is_near(b, 0.3)))
  first.size
}

// A slice's curve, and where it's ruled as a straight line in each of the other two views.
data Drawn { curve: List<Spot>, ruled: (Spot, Spot) }

fn ruled_at(tab: BrowserTab, aspect: Str, name: Str) -> Spot {
  ends = slice(tab, aspect, name)
  for pair in ends.chunks(2) { expect pair[0].x == pair[1].x or pair[0].y == pair[1].y }
  ends[0]
}

fn read_slice(tab: BrowserTab, name: Str, curved_in: Str, others: (Str, Str)) -> Drawn {
  Drawn {
    curve: slice(tab, curved_in, name),
    ruled: (ruled_at(tab, others.0, name), ruled_at(tab, others.1, name)),
  }
}

// This uses nothing but the drawing, and returns how many crossings there were to compare. It can't
// read a curve that grazes a line, where several points round to it. `expect_true_to_hull` can.
fn expect_views_agree(tab: BrowserTab) -> Int {
  stations =
    List.filled_by(15, n => read_slice(tab, "station {n + 1}", "body", ("profile", "half_breadth")))
  buttocks =
    List.filled_by(4, n => read_slice(tab, "buttock {n + 1}", "profile", ("half_breadth", "body")))
  level_count = tab.count(css("[data-view=profile] [data-slice^='level ']"))
  var level_names = List.filled_by(level_count, n => "level {n + 1}")
  if tab.count(css(".stamp")) == 0 { level_names.push("the waterline") }
  levels = level_names.map(name => read_slice(tab, name, "half_breadth", ("profile", "body")))
  center_x = slice(tab, "body", "the centerline")[0].x
  center_y = slice(tab, "half_breadth", "the centerline")[0].y

  var compared = 0
  for station in stations {
    for level in levels {
      breadths = xs_at(station.curve, level.ruled.1.y).map(x => (x - center_x).abs())
      compared += expect_alike(
        breadths,
        ys_at(level.curve, station.ruled.1.x).map(y => center_y - y),
      )
    }

    for buttock in buttocks {
      out = (buttock.ruled.1.x - center_x).abs()
      crossing = station.curve.filter(spot => (spot.x - center_x).abs().is_near(out, 0.015))
      compared += expect_alike(
        crossing.map(spot => spot.y),
        ys_at(buttock.curve, station.ruled.0.x),
      )
    }
  }

  for level in levels {
    for buttock in buttocks {
      compared += expect_alike(
        xs_at(level.curve, buttock.ruled.0.y),
        xs_at(buttock.curve, level.ruled.0.y),
      )
    }
  }

  compared
}

test "dividers find each crossing at the same place in the two views that show it" {
  tab = open_tab("/")
  tab.type("Tug to yacht", each("0", "55", "120"))
  expect expect_views_agree(tab) > 150
}

test "the views of a swamped boat that's off the slider agree, up to her twelfth level" {
  tab = open_boat(Design { settings: [0, 90, 0, 40, 50, 100, 60, 70, 80, 90], weight: 2_000_000 })
  expect tab.count(css(".stamp")) == 1 and tab.count(css("[data-slice='level 12']")) == 3
  expect expect_views_agree(tab) > 150
}

// The drawing's scale and its base lines, read from the page and not from the code's Layout.
data Ruler { scale: F64, stern_x: F64, keel_y: F64, center_x: F64, center_y: F64, widest_x: Int }

fn read_ruler(tab: BrowserTab, hull: Hull) -> Ruler {
  scale = number_in(tab.attribute(css(".scale-bar rect:first-of-type"), "width")) / 1e6
  Ruler {
    scale,
    stern_x: slice(tab, "profile", "station 8")[0].x - F64(hull.length / 2) * scale,
    keel_y: bounds(slice(tab, "profile", "the centerline")).bottom,
    center_x: slice(tab, "body", "the centerline")[0].x,
    center_y: slice(tab, "half_breadth", "the centerline")[0].y,
    widest_x: hull.widest_x(),
  }
}

fn Ruler.spot(self, aspect: Aspect, point: Point) -> Spot {
  along = @stern_x + F64(point.x) * @scale
  up = @keel_y - F64(point.z) * @scale
  out = F64(point.y) * @scale
  match aspect {
    :profile => Spot { x: along, y: up }
    :half_breadth => Spot { x: along, y: @center_y - out }
    :body => Spot { x: if point.x < @widest_x { @center_x - out } else { @center_x + out }, y: up }
  }
}

// Both the ruler and what it measures are rounded to a hundredth.
const rounding = 0.011

fn is_at(a: Spot, b: Spot) -> Bool { a.x.is_near(b.x, rounding) and a.y.is_near(b.y, rounding) }

fn expect_curve(strokes: [List<Spot>], wanted: [Spot]) {
  spots = strokes.flat_map(stroke => stroke)
  expect spots.size == wanted.size
  for index, spot in spots { expect is_at(spot, wanted[index]) }

  // No stroke leaps across the dip in the deck, or from one side of the body plan to the other.
  for stroke in strokes {
    for to in 1..stroke.size { expect bounds(stroke[to - 1..=to]).width() < 50.0 }
  }
}

// The ruled lines are square to the plan, and reach all of the slice and no farther.
fn expect_ruled(strokes: [List<Spot>], wanted: [Spot]) {
  expect strokes.all(ends => ends.all(end => wanted.any(spot => is_at(end, spot))))
  lines = strokes.map(ends => bounds(ends))
  expect lines.all(line => line.width() == 0.0 or line.height() == 0.0)
  for spot in wanted {
    expect lines.any(line => {
      is_at(spot, Spot {
        x: spot.x.clamp(line.left, line.right),
        y: spot.y.clamp(line.top, line.bottom),
      })
    })
  }
}

// It's proved that the slices agree. So the views do, if each has every point where it belongs.
fn expect_true_to_hull(design: Design) {
  // An address keeps a weight to ten kilograms.
  plan = Plan(Design { ..design, weight: design.weight / 10 * 10 })
  tab = open_boat(plan.design)
  ruler = read_ruler(tab, plan.lines.hull)
  for aspect in Aspect.all {
    group = "[data-view={aspect.name}]"
    expect tab.count(css("{group} [data-slice]")) == plan.names.size
    for index, name in plan.names {
      drawn = strokes_of(tab, "{group} [data-slice='{name.label()}']")
      wanted = plan.lines.slices[index].points.map(point => ruler.spot(aspect, point))
      match (aspect, name) {
        (:body, :station(_))
          | (:half_breadth, :level(_) | :waterline)
          | (:profile, :buttock(_) | :centerline) => expect_curve(drawn, wanted)
        else => expect_ruled(drawn, wanted)
      }
    }

    deck = plan.deck_edge.map(point => ruler.spot(aspect, point))
    expect_curve(strokes_of(tab, "{group} > path:last-child"), deck)
  }

  is_swamped = plan.design.weight > plan.buoyancy.capacity()
  marks = [".stamp", ".sea", "[data-slice='the waterline']"].map(mark => tab.count(css(mark)))
  expect marks == if is_swamped { [1, 0, 0] } else { [0, 1, 3] }
}

test "each view of any boat has every point of every slice where a ruler would put it" (
  design: Design,
) {
  expect_true_to_hull(design)
}

test "each view of the most extreme boats is true to the hull, afloat and swamped" {
  settings: [Setting; 10] = each(
    [0; 10],
    [100; 10],
    [0, 100, 0, 100, 0, 100, 0, 100, 0, 100],
    [100, 0, 100, 0, 100, 0, 100, 0, 100, 0],
  )
  expect_true_to_hull(Design { settings, weight: each(1_000, 2_000_000) })
}

test "the three views draw the tug to one scale" {
  tab = open_tab("/")
  tab.type("Tug to yacht", "0")
  profile = bounds(slice(tab, "profile", "the centerline"))
  one_meter = profile.width() / 18.0
  expect (profile.height() / one_meter).is_near(4.086, 0.002)
  expect (bounds(slice(tab, "half_breadth", "level 7")).height() / one_meter).is_near(3.006, 0.002)
  expect (bounds(slice(tab, "body", "level 7")).width() / one_meter).is_near(6.012, 0.004)
  expect slice(tab, "body", "level 7")[0].y == slice(tab, "profile", "level 7")[0].y
  expect ((profile.bottom - slice(tab, "profile", "the waterline")[0].y) / one_meter).is_near(
    2.055,
    0.002,
  )
}

test "the particulars and the scale bar match the drawing" {
  tab = open_tab("/")
  tab.type("Tug to yacht", "0")
  one_meter = number_in(tab.attribute(css(".scale-bar rect:first-of-type"), "width"))
  expect (bounds(slice(tab, "profile", "the centerline")).width() / one_meter).is_near(18.0, 0.002)

  on_water = (bounds(slice(tab, "profile", "the waterline")).width() / one_meter).to_fixed(2)
  expect tab.texts(css(".particulars text")).join(" ")
    == "LENGTH 18.00 m WATERLINE {on_water} m BEAM 6.01 m DRAFT 2.06 m FREEBOARD 0.92 m WEIGHT 105 t"
  expect tab.texts(css(".boat-kind")) == ["THE LINES OF A TUG"]
}

test "each slice's number stands at its own line" {
  tab = open_tab("/")
  color = inks(:parchment)
  station = tab.attribute(css("text[fill='{color.station}']", text: "9"), "x")
  expect number_in(station).is_near(slice(tab, "profile", "station 9")[0].x, 0.01)
  level = tab.attribute(css("text[fill='{color.level}']", text: "3"), "y")
  expect number_in(level).is_near(slice(tab, "profile", "level 3")[0].y, 5.0)
  buttock = tab.attribute(css("text[fill='{color.buttock}']", text: "2"), "y")
  expect number_in(buttock).is_near(slice(tab, "half_breadth", "buttock 2")[0].y, 5.0)
}

test "levels have one color in all three views and the key, which is green on the Gallery paper" {
  (finish, color) = each(("Gallery", "#1f8347"), ("Parchment", "#2f6b4f"), ("Blueprint", "#b3d3f5"))
  tab = open_tab("/")
  tab.click(finish)
  for aspect in Aspect.all {
    expect tab.count(css("[data-view={aspect.name}] [data-slice^='level '][stroke='{color}']")) == 8
  }

  expect tab.texts(css(".key path[stroke='{color}'] + text")) == ["Levels, cut flat"]
}

test "the body plan has the bow's stations on the right, and the stern's on the left" {
  tab = open_tab("/")
  center = slice(tab, "body", "the centerline")[0].x
  for number in 1..=15 {
    station = bounds(slice(tab, "body", "station {number}"))
    expect center == if number <= 8 { station.left } else { station.right }
  }
}

// The inner of the border's two rules is 83 units in from the edge of the plan.
fn expect_name_fits(tab: BrowserTab, name: Str) {
  expect tab.texts(css(".boat-name")) == [name]
  border = tab.bounding_box(css(".sheet rect[x='83']"))
  lettering = tab.bounding_box(css(".boat-name"))
  before = lettering.x - border.x
  after = border.width - lettering.width - before
  expect before > 0.0 and after > 0.0 and before.is_near(after, border.width / 100.0)
}

test "a name of 20 or 24 sailboats is whole, centered and inside the ruled border" {
  name = "⛵".repeat(each(20, 24))
  expect_name_fits(open_tab("/?name={name}"), name)
}

// These are among the widest signs of their kinds.
const wide_signs: List<Text> = ["⛵", "😀", "🐙", "W", "@", "Æ", "Щ", "海", "—", "‰"]

type WideSign = Int where 0 <= it < 10
type Share = Int where 0 <= it <= 24

test "a name of any mix of wide signs is whole, centered and inside the ruled border" (
  first: WideSign,
  second: WideSign,
  firsts: Share,
  seconds: Share,
) {
  set_time_limit(120s)
  name = wide_signs[first].repeat(firsts) + wide_signs[second].repeat(min(seconds, 24 - firsts))
  expect_name_fits(open_tab("/?name={name}"), if name.is_empty() { "Unnamed" } else { name })
}

test "a plain name is lettered at full size, and so is any that's short" {
  name: Text =
    each("Marigold", "W".repeat(24), "Morning Star of Wick 123", "Ærø ⛵", "⛵".repeat(17))
  expect open_tab("/?name={name}").attribute(css(".boat-name"), "font-size") == "54"
}
