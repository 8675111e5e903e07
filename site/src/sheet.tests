import test_tabs { BrowserTab, css, open_tab }
import ./outline { Spot }
import ./reading { bounds, number_in, slice }

with test_tabs

// The heights at which a curve meets an upright line, and the same for a flat one.
fn ys_at(curve: [Spot], x: F64) -> List<F64> {
  curve.filter(spot => spot.x == x).map(spot => spot.y)
}

fn xs_at(curve: [Spot], y: F64) -> List<F64> {
  curve.filter(spot => spot.y == y).map(spot => spot.x)
}

// Returns how many crossings there were to compare.
fn expect_alike(first: [F64], second: [F64]) -> Int {
  expect first.all(a => second.any(b => a.is_near(b, 0.3)))
  expect second.all(b => first.any(a => a.is_near(b, 0.3)))
  first.size
}

// A slice's curve, and where it's ruled as a straight line in each of the other two views.
data Drawn { curve: List<Spot>, ruled: (Spot, Spot) }

fn ruled_at(tab: BrowserTab, aspect: Str, name: Str) -> Spot {
  ends = slice(tab, aspect, name)
  for pair in ends.chunks(2) { expect pair[0].x == pair[1].x or pair[0].y == pair[1].y }
  ends[0]
}

fn read_slice(tab: BrowserTab, name: Str, curved_in: Str, others: (Str, Str)) -> Drawn {
  Drawn {
    curve: slice(tab, curved_in, name),
    ruled: (ruled_at(tab, others.0, name), ruled_at(tab, others.1, name)),
  }
}

test "dividers find each crossing at the same place in the two views that show it" {
  tab = open_tab("/")
  tab.type("Tug to yacht", each("0", "55", "120"))
  stations =
    List.filled_by(15, n => read_slice(tab, "station {n + 1}", "body", ("profile", "half_breadth")))
  buttocks =
    List.filled_by(4, n => read_slice(tab, "buttock {n + 1}", "profile", ("half_breadth", "body")))
  level_names = List.filled_by(8, n => "level {n + 1}") + ["the waterline"]
  levels = level_names.map(name => read_slice(tab, name, "half_breadth", ("profile", "body")))
  center_x = slice(tab, "body", "the centerline")[0].x
  center_y = slice(tab, "half_breadth", "the centerline")[0].y

  var compared = 0
  for station in stations {
    for level in levels {
      breadths = xs_at(station.curve, level.ruled.1.y).map(x => (x - center_x).abs())
      compared += expect_alike(
        breadths,
        ys_at(level.curve, station.ruled.1.x).map(y => center_y - y),
      )
    }

    for buttock in buttocks {
      out = (buttock.ruled.1.x - center_x).abs()
      crossing = station.curve.filter(spot => (spot.x - center_x).abs().is_near(out, 0.015))
      compared += expect_alike(
        crossing.map(spot => spot.y),
        ys_at(buttock.curve, station.ruled.0.x),
      )
    }
  }

  for level in levels {
    for buttock in buttocks {
      compared += expect_alike(
        xs_at(level.curve, buttock.ruled.0.y),
        xs_at(buttock.curve, level.ruled.0.y),
      )
    }
  }

  expect compared > 150
}

test "the three views draw the tug to one scale" {
  tab = open_tab("/")
  tab.type("Tug to yacht", "0")
  profile = bounds(slice(tab, "profile", "the centerline"))
  one_meter = profile.width() / 18.0
  expect (profile.height() / one_meter).is_near(4.086, 0.002)
  expect (bounds(slice(tab, "half_breadth", "level 7")).height() / one_meter).is_near(3.006, 0.002)
  expect (bounds(slice(tab, "body", "level 7")).width() / one_meter).is_near(6.012, 0.004)
  expect slice(tab, "body", "level 7")[0].y == slice(tab, "profile", "level 7")[0].y
  expect ((profile.bottom - slice(tab, "profile", "the waterline")[0].y) / one_meter).is_near(
    2.055,
    0.002,
  )
}

test "the particulars and the scale bar match the drawing" {
  tab = open_tab("/")
  tab.type("Tug to yacht", "0")
  one_meter = number_in(tab.attribute(css(".scale-bar rect:first-of-type"), "width"))
  expect (bounds(slice(tab, "profile", "the centerline")).width() / one_meter).is_near(18.0, 0.002)

  on_water = (bounds(slice(tab, "profile", "the waterline")).width() / one_meter).to_fixed(2)
  expect tab.texts(css(".particulars text")).join(" ")
    == "LENGTH 18.00 m WATERLINE {on_water} m BEAM 6.01 m DRAFT 2.06 m FREEBOARD 0.92 m WEIGHT 105 t"
  expect tab.texts(css(".boat-kind")) == ["THE LINES OF A TUG"]
}

test "each slice's number stands at its own line" {
  tab = open_tab("/")
  color = inks(:parchment)
  station = tab.attribute(css("text[fill='{color.station}']", text: "9"), "x")
  expect number_in(station).is_near(slice(tab, "profile", "station 9")[0].x, 0.01)
  level = tab.attribute(css("text[fill='{color.level}']", text: "3"), "y")
  expect number_in(level).is_near(slice(tab, "profile", "level 3")[0].y, 5.0)
  buttock = tab.attribute(css("text[fill='{color.buttock}']", text: "2"), "y")
  expect number_in(buttock).is_near(slice(tab, "half_breadth", "buttock 2")[0].y, 5.0)
}

test "the body plan has the bow's stations on the right, and the stern's on the left" {
  tab = open_tab("/")
  center = slice(tab, "body", "the centerline")[0].x
  for number in 1..=15 {
    station = bounds(slice(tab, "body", "station {number}"))
    expect center == if number <= 8 { station.left } else { station.right }
  }
}
