import test_tabs { BrowserTab, css, open_tab }
import ./reading { bounds, drawn, number_in }

with test_tabs

fn open_tug() -> BrowserTab {
  tab = open_tab("/")
  tab.click("Tug")
  tab.click("Cardboard model")
  tab
}

fn expect_layers(tab: BrowserTab, count: Int) {
  expect tab.texts(css(".layer-number")) == List.filled_by(count, index => "{index + 1}")
}

// The tug is 0.227 as high as she is long, and the yacht is 0.199.
test "there's one template for each layer, as the boat and the materials change" {
  tab = open_tug()
  expect_layers(tab, 18)
  tab.type("Cardboard", "15")
  expect_layers(tab, 36)
  tab.type("Model length", "38")
  expect_layers(tab, 57)
  tab.type("Cardboard", "60")
  expect_layers(tab, 14)
  tab.click("Yacht")
  expect_layers(tab, 12)
}

test "both pieces of a split layer carry its number" {
  expect open_tug().texts(css("[data-number='14'] text")) == ["14", "14", "14"]
}

test "the bill of materials matches the sheets" {
  tab = open_tug()
  sheets = tab.count(css(".template-sheet"))
  expect tab.texts(css(".bill")) == [
    "18 layers make a stack 54 mm high, at a scale of 1:75. The templates take {sheets} sheets of A4 or Letter.",
  ]
  tab.type("Model length", "25")
  expect tab.has_text(css(".bill"), "A3 or Tabloid")
}

test "templates are at true size, and grow from a sliver of keel to the full beam" {
  tab = open_tug()
  sizes = List.filled_by(13, index => bounds(drawn(tab, "[data-number='{index + 1}'] .piece")))
  for index in 1..sizes.size {
    expect sizes[index].width() > sizes[index - 1].width()
    expect sizes[index].height() >= sizes[index - 1].height()
  }

  expect sizes[0].height() < 4.0 and sizes[12].height() == 40.08
  expect drawn(tab, "[data-number='1'] .middle-mark").map(spot => spot.x) == [120.0, 120.0]
}

test "a piece of the bow is cut off square, all the way to its straight edge" {
  piece = drawn(open_tug(), "[data-number='16'] .piece")
  expect piece[0].y == 0.0 and piece[1].x == piece[0].x and piece[1].y == bounds(piece).bottom
  expect piece[piece.size - 1].y == 0.0
}

test "dashed lines show where the square ends of the layer above go" {
  tab = open_tug()
  above = bounds(drawn(tab, "[data-number='16'] .piece"))
  expect drawn(tab, "[data-number='15'] .end-mark").map(spot => spot.x) == [above.left, above.left]
  expect tab.count(css("[data-number='13'] .end-mark")) == 2
  expect tab.count(css("[data-number='12'] .end-mark")) == 0
}

test "the widest and longest templates stay on their paper" {
  (length, width, height) = each(("24", 258.0, 188.0), ("38", 398.0, 258.0))
  tab = open_tug()
  tab.type("Width", "100")
  tab.type("Model length", length)
  for number in 1..=tab.count(css(".template")) {
    shift = tab.attribute(css("[data-number='{number}']"), "transform") else ""
    (left, top) = shift["translate(".size..shift.size - 1].cut(' ')
    piece = bounds(drawn(tab, "[data-number='{number}'] > path:last-of-type"))
    expect number_in(left) + piece.right < width and number_in(top) + piece.bottom < height
  }
}

test "a swamped boat can still be built" {
  tab = open_tug()
  tab.type("Weight", "330")
  expect_layers(tab, 18)
}
