import test_tabs { BrowserTab, css, open_tab }
import ./design { Design }
import ./fleet { Boat }
import ./hull { Hull, Point }
import ./model { Stock, Template }
import ./outline { Spot }
import ./test_helpers/downloads { PrintedRow, PrintedSheet, rows_of, sheets_of }
import ./test_helpers/drawings { bounds, drawn, number_in, snip }
import ./test_helpers/page {
  go_to_workshop, labels_of, open_workshop, open_workshop_with, open_workshop_with_tug, tab_count,
}

with test_tabs

fn expect_layers(tab: BrowserTab, count: Int) {
  expect tab.texts(css(".layer-number")) == List.filled_by(count, index => "{index + 1}")
}

// The tug is 0.227 as high as she is long, and the yacht is 0.199.
test "there's one template for each layer, as the boat and the materials change" {
  tab = open_workshop_with_tug()
  expect_layers(tab, 18)
  tab.type("Cardboard", "15")
  expect_layers(tab, 36)
  tab.type("Model length", "38")
  expect_layers(tab, 57)
  tab.type("Cardboard", "60")
  expect_layers(tab, 14)
  tab.click("Yacht")
  expect_layers(tab, 12)
}

test "both pieces of a split layer carry its number" {
  expect open_workshop_with_tug().texts(css("[data-number='14'] text")) == ["14", "14", "14"]
}

test "the bill of materials matches the sheets" {
  tab = open_workshop_with_tug()
  sheets = tab.count(css(".template-sheet"))
  expect tab.texts(css(".bill")) == [
    "18 layers make a stack 54 mm high, at a scale of 1:75. The templates take {sheets} sheets of A4 or Letter.",
  ]
  tab.type("Model length", "25")
  expect tab.has_text(css(".bill"), "A3 or Tabloid")
}

test "the length that's quoted follows the boat and the materials" {
  tab = open_workshop()
  expect tab.is_visible("She comes out 238 mm long.")
  tab.click("Yacht")
  tab.type("Model length", "15")
  tab.type("Cardboard", "10")
  expect tab.is_visible("She comes out 148 mm long.")
  tab.type("Cardboard", "60")
  expect tab.is_visible("She comes out 131 mm long.")
  expect tab.has_text(css(".bill"), "at a scale of 1:113.3.")
  expect_layers(tab, 4)
}

test "templates are at true size, and grow from a sliver of keel to the full beam" {
  tab = open_workshop_with_tug()
  sizes = List.filled_by(
    13,
    index => bounds(snip(drawn(tab, "[data-number='{index + 1}'] .piece")).piece),
  )
  for index in 1..sizes.size {
    expect sizes[index].width() > sizes[index - 1].width()
    expect sizes[index].height() >= sizes[index - 1].height()
  }

  expect sizes[0].height() < 4.0 and sizes[12].height() == 40.08
  expect drawn(tab, "[data-number='1'] .middle-mark").map(spot => spot.x) == [120.0, 120.0]
}

test "a piece of the bow is cut off square, all the way to its straight edge" {
  piece = drawn(open_workshop_with_tug(), "[data-number='16'] .piece")
  expect piece[0].y == 0.0 and piece[1].x == piece[0].x and piece[1].y == bounds(piece).bottom
  expect piece[piece.size - 1].y == 0.0
}

test "dashed lines show where the square ends of the layer above go" {
  tab = open_workshop_with_tug()
  above = bounds(drawn(tab, "[data-number='16'] .piece"))
  expect drawn(tab, "[data-number='15'] .end-mark").map(spot => spot.x) == [above.left, above.left]
  expect tab.count(css("[data-number='13'] .end-mark")) == 2
  expect tab.count(css("[data-number='12'] .end-mark")) == 0
}

fn has_step(tab: BrowserTab, words: Str) -> Bool { tab.has_text(css(".bench ol"), words) }

test "the coarse little yacht has a step on tabs, and none on square ends" {
  tab = open_workshop_with(fleet.design_of(:yacht), Stock { length: 15, thickness: 60 })
  expect [1, 2, 3, 4].map(layer => tab_count(tab, layer)) == [1, 1, 0, 0]
  expect has_step(tab, "snip") and not has_step(tab, "square end")
}

test "those two steps come and go with the tabs and the dashed lines on the sheets" {
  tab = open_workshop_with_tug()
  for (boat, length, thickness, has_tabs, has_square_ends) in [
    ("Cutter", "24", "30", true, true),
    ("Yacht", "15", "60", true, false),
    ("Tug", "38", "60", false, true),
  ] {
    tab.click(boat)
    tab.type("Model length", length)
    tab.type("Cardboard", thickness)
    expect (tab.count(css(".number-tab")) > 0) == has_tabs
    expect (tab.count(css(".end-mark")) > 0) == has_square_ends
    expect has_step(tab, "snip") == has_tabs and has_step(tab, "square end") == has_square_ends
  }
}

fn paper_shown(tab: BrowserTab) -> List<Text> {
  tab.texts(css("[aria-label='Print on'] [aria-pressed=true]"))
}

test "the 30 cm cutter is whole on three large sheets, if no paper has been chosen" {
  tab = open_workshop("cm=30&card=30{each("", "&sheets=huge", "&sheets=", "&sheets=Small")}")
  expect tab.has_text(css(".bill"), "take 3 sheets of A3 or Tabloid.")
  expect paper_shown(tab) == ["A3 or Tabloid"]
  expect tab.texts(css(".template text")).all(label => label.to_int() is not none)
  expect tab.count(css(".part-count")) == 0 and not has_step(tab, "letter order")
}

test "on small paper, the 30 cm cutter has 35 parts and a step on butting them" {
  tab = open_workshop("cm=30&card=30&sheets=small")
  expect tab.texts(css(".part-count")) == ["There are 35 parts to cut out."]
  expect tab.count(css(".piece")) == 35 and has_step(tab, "letter order, with a at the stern")
  expect labels_of(tab, 8) == ["8"] and labels_of(tab, 20) == ["20", "20"]
  for layer in 9..=19 { expect labels_of(tab, layer) == ["{layer}a", "{layer}b"] }
  expect_fit_to_cut(fleet.design_of(:cutter), Stock { length: 30, thickness: 30 }, :small)
}

test "a model that's longer than its paper has no joints if each piece fits" {
  tab = open_workshop("cm=25&card=60&sheets=small")
  tab.click("Yacht")
  expect tab.count(css(".part-count")) == 0 and not has_step(tab, "letter order")
  expect_fit_to_cut(fleet.design_of(:yacht), Stock { length: 25, thickness: 60 }, :small)
}

test "a joint is no square end, and has no dashed line" {
  tab = open_workshop("shape=0-0-0-0-0-0-0-0-0-0&kg=1000&cm=29&card=60&sheets=small")
  expect has_step(tab, "letter order") and not has_step(tab, "square end")
  expect tab.count(css(".end-mark")) == 0
}

test "the 60 cm cutter has 95 parts on small paper and 65 on large, and Back undoes the choice" {
  tab = open_workshop("cm=60&card=40&sheets=small")
  expect tab.has_text(css(".bill"), "35 layers make a stack 140 mm high, at a scale of 1:23.3.")
  expect tab.has_text(css(".bill"), "of A4 or Letter.")
    and tab.is_visible("She comes out 598 mm long.")
  expect tab.is_visible("There are 95 parts to cut out.") and tab.count(css(".piece")) == 95
  for layer in 1..=30 {
    expect labels_of(tab, layer) == ["{layer}a", "{layer}b", "{layer}c"]
  }

  for layer in 31..=35 { expect labels_of(tab, layer) == ["{layer}"] }

  tab.click("A3 or Tabloid")
  expect tab.has_text(css(".bill"), "35 layers make a stack 140 mm high, at a scale of 1:23.3.")
  expect tab.has_text(css(".bill"), "of A3 or Tabloid.")
    and tab.is_visible("She comes out 598 mm long.")
  expect tab.is_visible("There are 65 parts to cut out.") and tab.count(css(".piece")) == 65
  for layer in 1..=29 { expect labels_of(tab, layer) == ["{layer}a", "{layer}b"] }
  expect labels_of(tab, 30) == ["30", "30"]

  tab.back()
  expect tab.is_visible("There are 95 parts to cut out.")
}

test "the cardboard thickens past 38 cm and stays thick, and a chosen paper stays too" {
  set_time_limit(120s)
  tab = open_workshop()
  tab.type("Cardboard", "10")
  tab.type("Model length", "38")
  expect paper_shown(tab) == ["A3 or Tabloid"] and tab.value("Cardboard") == "10"
  expect not says_why(tab)
  tab.type("Model length", "39")
  expect tab.value("Cardboard") == "20" and says_why(tab)
  tab.type("Model length", "20")
  expect tab.value("Cardboard") == "20" and paper_shown(tab) == ["A4 or Letter"]
  expect not says_why(tab)

  tab.click("A3 or Tabloid")
  tab.click("Tug")
  expect tab.has_text(css(".bill"), "of A3 or Tabloid.")
  tab.click("Copy link")
  friend = open_workshop(tab.copied()?.cut('?').1 else panic("a link was copied"))
  tab.reload()
  go_to_workshop(tab)
  for page in [tab, friend] {
    expect paper_shown(page) == ["A3 or Tabloid"] and page.value("Model length") == "20"
    expect page.attribute(css(".paper-large .paper:first-child svg"), "viewBox") == "0 0 398 258"
  }
}

fn says_why(tab: BrowserTab) -> Bool {
  tab.has_text(css(".bench"), "Over 38 cm, the cardboard is at least 2 mm")
}

test "a long model's cardboard is 2 mm if a link or the slider asks for less" {
  tab = open_workshop("cm=39&card=19")
  expect tab.value("Cardboard") == "20" and says_why(tab)
  for (asked, given) in [("15", "20"), ("21", "21"), ("10", "20")] {
    tab.type("Cardboard", asked)
    expect tab.value("Cardboard") == given
  }

  shortened = open_workshop("cm=39&card=10")
  shortened.type("Model length", "38")
  expect shortened.value("Cardboard") == "20"
}

test "the length runs to 80 cm, and a link for more gets the usual length" {
  tab = open_workshop("cm=81&card=60")
  expect tab.value("Model length") == "24"
  tab.click("Yacht")
  tab.type("Model length", "80")
  expect tab.is_visible("She comes out 794 mm long.")
    and tab.is_visible("There are 48 parts to cut out.")
}

test "pressing the paper that's already shown chooses it, and Back takes the choice away" {
  tab = open_workshop()
  expect paper_shown(tab) == ["A4 or Letter"]
  tab.click("A4 or Letter")
  tab.type("Model length", "38")
  expect paper_shown(tab) == ["A4 or Letter"] and tab.address().ends_with("&sheets=small")
  tab.back()
  tab.back()
  tab.type("Model length", "25")
  expect paper_shown(tab) == ["A3 or Tabloid"] and not tab.address().contains("sheets")
}

// Butts a layer's parts together in the order in which they're printed. Two parts meet if they
// have a corner in common, which is then no corner of the piece.
fn butted(rows: [PrintedRow]) -> List<List<Spot>> {
  var pieces = List<List<Spot>>()
  for cut in rows.flat_map(row => row.cuts) {
    part = snip(cut).piece
    expect part[0] == Spot { x: part[1].x, y: 0.0 }
    expect part[part.size - 1] == Spot { x: part[part.size - 2].x, y: 0.0 }
    side = part[1..part.size - 1]
    if pieces.last()?.last() == side[0] {
      edit piece = pieces[pieces.size - 1]
      _ = piece.pop()
      piece.extend(side[1..])
    } else {
      pieces.push(side)
    }
  }

  pieces
}

fn expect_true_size(rows: [PrintedRow], pieces: [List<Point>], model: Model) {
  scale = F64(model.stock.length * 10) / F64(model.hull.length)
  printed = butted(rows)
  expect printed.map(spots => spots.size) == pieces.map(piece => piece.size)
  for part, piece in pieces {
    for index, point in piece {
      spot = printed[part][index]
      expect spot.x.is_near(F64(point.x) * scale, 0.006)
        and spot.y.is_near(F64(point.y) * scale, 0.006)
    }
  }
}

// Each red mark is printed once, on the part where it falls.
fn expect_marks(rows: [PrintedRow], template: Template, model: Model) {
  middle = model.hull.length / 2
  middles = template.pieces.filter(piece => piece[0].x <= middle <= piece[piece.size - 1].x)
  ends = model.templates.get(template.number)?.square_ends() else []
  expect rows.flat_map(row => row.middle_marks).map(mark => mark[0].x)
    == middles.map(_ => F64(model.stock.length * 5))
  expect rows.flat_map(row => row.end_marks).map(mark => mark[0].x)
    == ends.map(end => model.on_model(end.x).round_to(2))
  for row in rows {
    parts = row.cuts.map(cut => bounds(snip(cut).piece))
    for mark in row.middle_marks + row.end_marks {
      expect parts.any(part => part.left <= mark[0].x <= part.right)
    }
  }
}

// With its tab, each part is on its paper, and clear of the heading, the margin's numbers and the
// other parts.
fn expect_apart(sheet: PrintedSheet, width: F64, height: F64) {
  expect sheet.view_box == "0 0 {width} {height}"
  expect not sheet.rows.is_empty()

  // The heading's first two lines end 11 mm down.
  var used_to = 11.0
  for row in sheet.rows {
    expect row.margin.text == "{row.number}" and (row.at.x + row.margin.x).is_near(10.0, 0.001)
    all = bounds(row.cuts.flat_map(cut => cut))

    // A part's corners are rounded to a hundredth, so the margin's edge has to be too.
    expect all.left >= (14.0 - row.at.x - 0.000001).round_to(2) and row.at.x + all.right < width
    expect row.at.y + all.top >= used_to + 3.0 and row.at.y + all.bottom < height

    // The tails of letters hang less than a quarter of their size below the line.
    if sheet.paint is some(words) {
      expect row.at.y + all.top >= words.y + words.size / 4.0 + 1.0
    }

    if row.cuts is [stern, bow] { expect bounds(stern).right <= bounds(bow).left }
    used_to = row.at.y + all.bottom
  }
}

// Every piece of every layer is drawn once, whole or in parts, from the keel up. Stacked, the
// pieces are as long as the page says.
fn expect_fit_to_cut(design: Design, stock: Stock, chosen: Paper? = none) {
  tab = open_workshop_with(design, stock, chosen)
  model = Model(Hull(design), stock)
  is_small = if chosen is some(choice) { choice is :small } else { stock.length <= 24 }
  (width, height) = if is_small { (258.0, 188.0) } else { (398.0, 258.0) }
  sheets = sheets_of(tab)
  for sheet in sheets { expect_apart(sheet, width, height) }

  rows = sheets.flat_map(sheet => sheet.rows)
  numbers = rows.map(row => row.number)
  expect numbers == numbers.sorted()
    and numbers.first() == 1
    and numbers.last() == model.templates.size
  if chosen is none and stock.length <= 38 { expect rows.size == model.templates.size }
  for template in model.templates {
    own = rows.filter(row => row.number == template.number)
    expect_true_size(own, template.pieces, model)
    expect_marks(own, template, model)
  }

  stacked = rows.flat_map(row => row.cuts).flat_map(cut => snip(cut).piece)

  // The drawing rounds each end to a hundredth.
  quoted =
    tab.texts(css(".real-length"))[0].strip_prefix("She comes out ")?.strip_suffix(" mm long.")
  expect number_in(quoted).is_near(bounds(stacked).width(), 0.511)
}

test "any boat's templates are at true size, apart, and on their paper" (
  design: Design,
  stock: Stock,
  chosen: Paper?,
) {
  set_time_limit(120s)
  expect_fit_to_cut(design, stock, chosen)
}

test "the widest and longest templates stay on their paper" {
  set_time_limit(120s)
  var design = fleet.design_of(each(Boat.tug, :yacht))
  design.set(:width, 100)
  expect_fit_to_cut(design, Stock { length: each(24, 38), thickness: each(10, 30) })
}

test "the largest model has 120 layers of 2 mm, and its parts of 160 mm fit small paper" {
  set_time_limit(120s)
  tab = open_workshop("shape=100-100-100-100-100-100-100-100-100-100&cm=80&card=10&sheets=small")
  expect tab.value("Cardboard") == "20" and tab.has_text(css(".bill"), "120 layers")
  rows = rows_of(tab)
  expect rows.map(row => bounds(row.cuts[0]).bottom).sorted().last() == 160.0
  expect labels_of(tab, 89) == ["89a", "89b", "89c", "89d"]
  own = rows.filter(row => row.number == 89)
  expect butted(own).size == 2 and butted(own[1..]).size == 1
}

test "all of the largest model is fit to cut, on either paper" {
  set_time_limit(120s)
  design = Design { settings: [100; 10], weight: 5_000 }
  expect_fit_to_cut(design, Stock { length: 80, thickness: 20 }, each(Paper.small, :large))
}

test "a swamped boat can still be built" {
  tab = open_workshop_with_tug()
  tab.type("Weight", "330")
  expect_layers(tab, 18)
}
