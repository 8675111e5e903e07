import test_tabs { BrowserTab, css }
import ./design { Design }
import ./fleet
import ./model { Stock }
import ./reading { Bounds, drawn, number_in, open_boat }

with test_tabs

fn open_model(design: Design, stock: Stock) -> BrowserTab {
  page = open_boat(design, stock)
  page.click("Cardboard model")
  page
}

// The numbers in a template's row, but for the one in the margin, which isn't cut out.
fn numbers_of(page: BrowserTab, layer: Int) -> List<Text> {
  page.texts(css("[data-number='{layer}'] text:not(.layer-number)"))
}

test "the slivers of the small yacht's keel are each numbered" {
  page = open_model(fleet.design_of(:yacht), Stock { length: 15, thickness: 10 })
  expect page.count(css(".template")) == 29
  for layer in 1..=9 { expect numbers_of(page, layer) == ["{layer}"] }
}

test "so are the tug's keel and the top of her bow" {
  page = open_model(fleet.design_of(:tug), Stock { length: 24, thickness: 30 })
  expect numbers_of(page, 18) == ["18"]
  expect numbers_of(page, 1) == ["1"]
}

// A point is inside a closed line if a ray from it crosses that line an odd number of times.
fn encloses(line: [Spot], x: F64, y: F64) -> Bool {
  var is_inside = false
  for index, from in line {
    to = line[(index + 1) % line.size]
    if (from.x > x) != (to.x > x)
        and y < from.y + (to.y - from.y) * (x - from.x) / (to.x - from.x) {
      is_inside = not is_inside
    }
  }

  is_inside
}

fn surrounds(line: [Spot], box: Bounds) -> Bool {
  [box.left, box.right].all(x => [box.top, box.bottom].all(y => encloses(line, x, y)))
}

fn measure(page: BrowserTab, selector: Str, attribute: Str) -> F64 {
  number_in(page.attribute(css(selector), attribute))
}

// The most that a number's ink can cover, with a little to spare for the width of the cut.
fn ink_of(page: BrowserTab, text: Str, digits: Int) -> Bounds {
  (x, y, size) =
    (measure(page, text, "x"), measure(page, text, "y"), measure(page, text, "font-size"))
  expect size >= 2.5
  reach = F64(digits) * size * 0.32 + 0.2
  Bounds { left: x - reach, right: x + reach, top: y - size * 0.75 - 0.2, bottom: y + 0.2 }
}

// Inside each line that's cut along, there's one whole number, which is that of its layer.
fn expect_numbered(page: BrowserTab) {
  for layer in 1..=page.count(css(".template")) {
    row = "[data-number='{layer}']"
    cuts = List.filled_by(page.count(css("{row} .piece")), index => {
      drawn(page, "{row} > .piece:nth-of-type({index + 1})")
    })

    expect numbers_of(page, layer) == cuts.map(_ => "{layer}")
    numbers = List.filled_by(cuts.size, index => {
      ink_of(page, "{row} > text:nth-of-type({index + 2})", "{layer}".size)
    })

    for cut in cuts { expect numbers.count(number => surrounds(cut, number)) == 1 }
  }
}

test "every piece of any model is cut out with its layer's number, just once" (
  design: Design,
  stock: Stock,
) {
  set_time_limit(120s)
  expect_numbered(open_model(design, stock))
}

test "so are those of the tallest model, whose numbers have three digits" {
  set_time_limit(120s)
  var design = Design { settings: [100; 10], weight: 5_000 }
  design.set(:width, each(0, 100))
  page = open_model(design, Stock { length: 38, thickness: 10 })
  expect page.count(css(".template")) == 114
  expect_numbered(page)
}
