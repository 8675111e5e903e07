import test_tabs { BrowserTab, css, open_tab }
import ./design { Design }
import ./fleet
import ./model { Stock }
import ./paper { Paper }
import ./test_helpers/downloads { Lettering, rows_of }
import ./test_helpers/drawings { Bounds, bounds, drawn, number_in, snip }
import ./test_helpers/page { labels_of, open_workshop, open_workshop_with, tab_count }

with test_tabs

test "the slivers of the small yacht's keel are each labeled" {
  page = open_workshop_with(fleet.design_of(:yacht), Stock { length_cm: 15, thickness_tenths: 10 })
  expect page.count(css(".template")) == 29
  for layer in 1..=9 {
    expect labels_of(page, layer) == ["{layer}"] and tab_count(page, layer) == 1
  }

  expect_labeled(page)
}

test "the tug's keel has its label on a tab, and the top of her bow has its own on itself" {
  page = open_workshop_with(fleet.design_of(:tug), Stock { length_cm: 24, thickness_tenths: 30 })
  expect labels_of(page, 18) == ["18"] and tab_count(page, 18) == 0
  expect labels_of(page, 1) == ["1"] and tab_count(page, 1) == 1
  expect_labeled(page)
}

test "the cutter's 18 templates have 19 labeled pieces" {
  page = open_workshop_with(fleet.design_of(:cutter), Stock { length_cm: 24, thickness_tenths: 30 })
  expect page.count(css(".template")) == 18 and page.count(css(".piece")) == 19
  expect labels_of(page, 16) == ["16", "16"]
  expect_labeled(page)
}

test "a speck of bow is kept, and hangs from a tab that's larger than itself" {
  page = open_workshop("shape=30-0-0-0-50-100-100-0-50-50&kg=5000&cm=15&card=10")
  expect page.count(css(".template")) == 30 and tab_count(page, 30) == 1
  speck = bounds(snip(drawn(page, "[data-number='30'] .piece")).part)
  expect speck.width().is_near(1.85, 0.001) and speck.height().is_near(0.7, 0.05)
  expect_labeled(page)
}

test "as the browser lays it out, a tab touches only its own part and its own label" {
  page = open_workshop_with(fleet.design_of(:yacht), Stock { length_cm: 15, thickness_tenths: 10 })
  page.set_printing(each(false, true))
  tabs = page.bounding_boxes(css(".number-tab"))
  expect tabs.size >= 9
  for kind in [".number-tab", ".piece, .ruler", ".template-sheet text"] {
    boxes = page.bounding_boxes(css(kind))
    for tab in tabs { expect boxes.count(box => box.overlaps(tab)) == 1 }
  }
}

test "a tab isn't colored like the boat, nor its snipping line like a mark" {
  page = open_workshop_with(fleet.design_of(:tug), Stock {})
  keel = "[data-number='1']"
  expect page.attribute(css("{keel} .piece"), "fill") == "#f8f0e0"
  expect page.attribute(css("{keel} .number-tab"), "fill") == "#d3d7dc"
  expect page.attribute(css("{keel} .snip"), "stroke") == "#1c1a17"
  tab = snip(drawn(page, "{keel} .piece")).tab else panic("the keel has a tab")
  expect measure(page, "{keel} .snip", "x1").is_near(tab.left, 0.006)
  expect measure(page, "{keel} .snip", "x2").is_near(tab.right, 0.006)
}

// A point is inside a closed line if a ray from it crosses that line an odd number of times.
fn encloses(line: [Spot], x: F64, y: F64) -> Bool {
  var is_inside = false
  for index, from in line {
    to = line[(index + 1) % line.size]
    if (from.x > x) != (to.x > x)
        and y < from.y + (to.y - from.y) * (x - from.x) / (to.x - from.x) {
      is_inside = not is_inside
    }
  }

  is_inside
}

fn surrounds(line: [Spot], box: Bounds) -> Bool {
  [box.left, box.right].all(x => [box.top, box.bottom].all(y => encloses(line, x, y)))
}

fn measure(page: BrowserTab, selector: Str, attribute: Str) -> F64 {
  number_in(page.attribute(css(selector), attribute))
}

// The most that a label's ink can cover, with a little to spare for the width of the cut.
fn ink_of(label: Lettering) -> Bounds {
  (x, y, size) = (label.x, label.y, label.size)
  expect size >= 2.5
  reach = F64(label.text.size) * size * 0.32 + 0.2
  Bounds { left: x - reach, right: x + reach, top: y - size * 0.75 - 0.2, bottom: y + 0.2 }
}

// Inside each line that's cut along, there's one whole label, with the number of its layer. It
// has a letter if two of that layer's parts meet.
fn expect_labeled(page: BrowserTab) {
  rows = rows_of(page)
  expect rows.size == page.count(css(".template"))
  for layer in 1..=rows[rows.size - 1].number {
    own = rows.filter(row => row.number == layer)
    parts = own.flat_map(row => row.cuts).map(cut => bounds(snip(cut).part))
    has_joint = parts.any(part => parts.any(next => next != part and next.left == part.right))
    letters = if has_joint { ["a", "b", "c", "d"] } else { ["", "", "", ""] }
    expect own.flat_map(row => row.labels).map(label => label.text)
      == letters[..parts.size].map(letter => "{layer}{letter}")
  }

  for row in rows {
    inks = row.labels.map(ink_of)
    for index, cut in row.cuts {
      expect surrounds(cut, inks[index]) and inks.count(label => surrounds(cut, label)) == 1

      // A part has a tab just when its label isn't on the part itself.
      snipped = snip(cut)
      expect inks.any(label => surrounds(snipped.part, label)) == (snipped.tab is none)
    }
  }
}

test "every part of any model is cut out with its label, just once" (
  design: Design,
  stock: Stock,
  chosen: Paper?,
) {
  set_time_limit(120s)
  expect_labeled(open_workshop_with(design, stock, chosen))
}

test "each part of the tallest model is labeled once, though its layer has three digits" {
  set_time_limit(120s)
  var design = Design { settings: [100; 10], weight: 5_000 }
  design.set(:width, each(0, 100))
  page = open_workshop_with(design, Stock { length_cm: 38, thickness_tenths: 10 })
  expect page.count(css(".template")) == 114
  expect_labeled(page)
}

test "each part of the largest model is labeled once, and so is each of the longest sliver" {
  set_time_limit(120s)
  design = Design { settings: [each(0, 100); 10], weight: 5_000 }
  expect_labeled(open_workshop_with(design, Stock { length_cm: 80, thickness_tenths: 20 }, :small))
}

test "each part of the smallest and leanest model is labeled once" {
  expect_labeled(
    open_workshop_with(
      Design { settings: [0; 10], weight: 1_000 },
      Stock { length_cm: 15, thickness_tenths: 10 },
    )
  )
}

test "each part of a sliver of keel has its label on a tab" {
  page = open_workshop("shape=0-0-0-0-0-0-0-0-0-0&kg=1000&cm=38&card=10&sheets=small")
  expect labels_of(page, 1) == ["1a", "1b"] and tab_count(page, 1) == 2
  expect rows_of(page)[..2].all(row => bounds(snip(row.cuts[0]).part).height() < 2.5)
  expect_labeled(page)
}

test "a wide name leaves a sheet's heading clear of its ruler" {
  set_time_limit(120s)

  // The second model has over a hundred sheets.
  materials = each("card=10", "cm=80&card=20&sheets=small")
  page = open_workshop("name={each("⛵", "W").repeat(24)}&{materials}")
  heading = page.bounding_box(css(".paper:last-child svg > text:first-of-type"))
  expect heading.x + heading.width < page.bounding_box(css(".paper:last-child .ruler")).x
}

test "the heading's line on how to stack is clear of the ruler" {
  page = open_workshop_with(fleet.design_of(:cutter), Stock { length_cm: 24, thickness_tenths: 55 })
  line = page.bounding_box(css(".paper:first-child svg > text:nth-of-type(2)"))
  expect line.x + line.width < page.bounding_box(css(".paper:first-child .ruler")).x
}
