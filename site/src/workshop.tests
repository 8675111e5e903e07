import test_tabs { BrowserTab, css, open_tab }
import ./design { Design }
import ./fleet { Boat }
import ./hull { Hull }
import ./model { Stock }
import ./outline { Spot }
import ./printout { PrintedRow, sheets_of }
import ./reading { bounds, drawn, number_in, open_boat, snip }

with test_tabs

fn open_tug() -> BrowserTab {
  tab = open_tab("/")
  tab.click("Tug")
  tab.click("Cardboard model")
  tab
}

fn expect_layers(tab: BrowserTab, count: Int) {
  expect tab.texts(css(".layer-number")) == List.filled_by(count, index => "{index + 1}")
}

// The tug is 0.227 as high as she is long, and the yacht is 0.199.
test "there's one template for each layer, as the boat and the materials change" {
  tab = open_tug()
  expect_layers(tab, 18)
  tab.type("Cardboard", "15")
  expect_layers(tab, 36)
  tab.type("Model length", "38")
  expect_layers(tab, 57)
  tab.type("Cardboard", "60")
  expect_layers(tab, 14)
  tab.click("Yacht")
  expect_layers(tab, 12)
}

test "both pieces of a split layer carry its number" {
  expect open_tug().texts(css("[data-number='14'] text")) == ["14", "14", "14"]
}

test "the bill of materials matches the sheets" {
  tab = open_tug()
  sheets = tab.count(css(".template-sheet"))
  expect tab.texts(css(".bill")) == [
    "18 layers make a stack 54 mm high, at a scale of 1:75. The templates take {sheets} sheets of A4 or Letter.",
  ]
  tab.type("Model length", "25")
  expect tab.has_text(css(".bill"), "A3 or Tabloid")
}

test "the length that's quoted follows the boat and the materials" {
  tab = open_tab("/")
  tab.click("Cardboard model")
  expect tab.is_visible("She comes out 238 mm long.")
  tab.click("Yacht")
  tab.type("Model length", "15")
  tab.type("Cardboard", "10")
  expect tab.is_visible("She comes out 148 mm long.")
  tab.type("Cardboard", "60")
  expect tab.is_visible("She comes out 131 mm long.")
  expect tab.has_text(css(".bill"), "at a scale of 1:113.3.")
  expect_layers(tab, 4)
}

test "templates are at true size, and grow from a sliver of keel to the full beam" {
  tab = open_tug()
  sizes = List.filled_by(
    13,
    index => bounds(snip(drawn(tab, "[data-number='{index + 1}'] .piece")).piece),
  )
  for index in 1..sizes.size {
    expect sizes[index].width() > sizes[index - 1].width()
    expect sizes[index].height() >= sizes[index - 1].height()
  }

  expect sizes[0].height() < 4.0 and sizes[12].height() == 40.08
  expect drawn(tab, "[data-number='1'] .middle-mark").map(spot => spot.x) == [120.0, 120.0]
}

test "a piece of the bow is cut off square, all the way to its straight edge" {
  piece = drawn(open_tug(), "[data-number='16'] .piece")
  expect piece[0].y == 0.0 and piece[1].x == piece[0].x and piece[1].y == bounds(piece).bottom
  expect piece[piece.size - 1].y == 0.0
}

test "dashed lines show where the square ends of the layer above go" {
  tab = open_tug()
  above = bounds(drawn(tab, "[data-number='16'] .piece"))
  expect drawn(tab, "[data-number='15'] .end-mark").map(spot => spot.x) == [above.left, above.left]
  expect tab.count(css("[data-number='13'] .end-mark")) == 2
  expect tab.count(css("[data-number='12'] .end-mark")) == 0
}

fn has_step(tab: BrowserTab, words: Str) -> Bool { tab.has_text(css(".bench ol"), words) }

test "the coarse little yacht has a step on tabs, and none on square ends" {
  tab = open_boat(fleet.design_of(:yacht), Stock { length: 15, thickness: 60 })
  tab.click("Cardboard model")
  expect [1, 2, 3, 4].map(layer => tab.count(css("[data-number='{layer}'] .number-tab")))
    == [1, 1, 0, 0]
  expect has_step(tab, "snip") and not has_step(tab, "square end")
}

test "those two steps come and go with the tabs and the dashed lines on the sheets" {
  tab = open_tug()
  for (boat, length, thickness, has_tabs, has_square_ends) in [
    ("Cutter", "24", "30", true, true),
    ("Yacht", "15", "60", true, false),
    ("Tug", "38", "60", false, true),
  ] {
    tab.click(boat)
    tab.type("Model length", length)
    tab.type("Cardboard", thickness)
    expect (tab.count(css(".number-tab")) > 0) == has_tabs
    expect (tab.count(css(".end-mark")) > 0) == has_square_ends
    expect has_step(tab, "snip") == has_tabs and has_step(tab, "square end") == has_square_ends
  }
}

fn expect_true_size(printed: PrintedRow, model: Model) {
  scale = F64(model.stock.length * 10) / F64(model.hull.length)
  pieces = model.templates[printed.number - 1].pieces
  snipped = printed.cuts.map(cut => snip(cut).piece)
  expect snipped.map(spots => spots.size) == pieces.map(piece => piece.size + 2)
  for part, piece in pieces {
    for index, point in piece {
      spot = snipped[part][index + 1]
      expect spot.x.is_near(F64(point.x) * scale, 0.006)
        and spot.y.is_near(F64(point.y) * scale, 0.006)
    }
  }
}

// Every piece of every layer is drawn once. With its tab, it's on its paper, and clear of the
// heading, the margin's numbers and the others. Stacked, the pieces are as long as the page says.
fn expect_fit_to_cut(design: Design, stock: Stock) {
  tab = open_boat(design, stock)
  tab.click("Cardboard model")
  model = Model(Hull(design), stock)
  (width, height) = if stock.length <= 24 { (258.0, 188.0) } else { (398.0, 258.0) }
  var count = 0, stacked = List<Spot>()
  for sheet in sheets_of(tab) {
    expect sheet.view_box == "0 0 {width} {height}"
    expect not sheet.rows.is_empty()

    // The heading's words end 11 mm down.
    var used_to = 11.0
    for printed in sheet.rows {
      count += 1
      expect printed.number == count and printed.margin.text == "{count}"
      expect_true_size(printed, model)
      for cut in printed.cuts { stacked.extend(snip(cut).piece) }
      all = bounds(printed.cuts.flat_map(cut => cut))
      expect printed.at.x + all.left >= 14.0 and printed.at.x + all.right < width
      expect printed.at.y + all.top >= used_to + 3.0 and printed.at.y + all.bottom < height
      if printed.cuts is [stern, bow] { expect bounds(stern).right <= bounds(bow).left }
      used_to = printed.at.y + all.bottom
    }
  }

  expect count == model.templates.size

  // The drawing rounds each end to a hundredth.
  quoted =
    tab.texts(css(".real-length"))[0].strip_prefix("She comes out ")?.strip_suffix(" mm long.")
  expect number_in(quoted).is_near(bounds(stacked).width(), 0.511)
}

test "any boat's templates are at true size, apart, and on their paper" (
  design: Design,
  stock: Stock,
) {
  set_time_limit(120s)
  expect_fit_to_cut(design, stock)
}

test "the widest and longest templates stay on their paper" {
  set_time_limit(120s)
  var design = fleet.design_of(each(Boat.tug, :yacht))
  design.set(:width, 100)
  expect_fit_to_cut(design, Stock { length: each(24, 38), thickness: each(10, 30) })
}

test "a swamped boat can still be built" {
  tab = open_tug()
  tab.type("Weight", "330")
  expect_layers(tab, 18)
}
