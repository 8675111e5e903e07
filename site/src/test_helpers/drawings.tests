// Reads a drawing back from the page, as someone with a ruler would.
import test_tabs { BrowserTab, css }
import ../svg_path { Spot }

// The separate curves of an SVG path that has only straight segments.
pub fn curves_in(path: Str) -> List<List<Spot>> {
  var curves = List<List<Spot>>()
  for curve in path.replace("Z", "").split('M') {
    if not curve.is_empty() { curves.push(curve.split('L').list().map(spot_in)) }
  }

  curves
}

fn spot_in(pair: Str) -> Spot {
  (x, y) = pair.cut(' ')
  Spot { x: number_in(x), y: number_in(y) }
}

pub fn number_in(text: Str?) -> F64 { text?.to_float() else panic("that isn't a number") }

pub fn strokes_of(tab: BrowserTab, selector: Str) -> List<List<Spot>> {
  curves_in(tab.attribute(css(selector), "d") else "")
}

pub fn drawn(tab: BrowserTab, selector: Str) -> List<Spot> {
  strokes_of(tab, selector).flat_map(curve => curve)
}

pub fn slice(tab: BrowserTab, aspect: Str, name: Str) -> List<Spot> {
  drawn(tab, "[data-view={aspect}] [data-slice='{name}']")
}

pub data Bounds { left: F64, right: F64, top: F64, bottom: F64 }

pub fn bounds(spots: [Spot]) -> Bounds {
  (across, down) = (spots.sorted_by(spot => spot.x), spots.sorted_by(spot => spot.y))
  last = spots.size - 1
  Bounds { left: across[0].x, right: across[last].x, top: down[0].y, bottom: down[last].y }
}

pub fn Bounds.width(self) -> F64 { @right - @left }

pub fn Bounds.height(self) -> F64 { @bottom - @top }

// What a builder has after cutting along a line, and then snipping off anything above the straight
// edge.
pub data Snipped { part: List<Spot>, tab: Bounds? }

pub fn snip(cut: [Spot]) -> Snipped {
  first = cut.find_where(spot => spot.y < 0.0) else return Snipped { part: cut, tab: none }
  corners = cut[first - 1..first + 3]
  expect corners[0].y == 0.0 and corners[1].y == corners[2].y and corners[3].y == 0.0
  expect corners[0].x == corners[1].x and corners[2].x == corners[3].x
  Snipped { part: cut[..first - 1] + cut[first + 3..], tab: bounds(corners) }
}
