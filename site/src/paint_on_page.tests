// Reads back all that the page says and shows of where to paint her.
import test_tabs { BrowserTab, css }
import ./design { Design, Setting }
import ./model { Stock }
import ./plan { Plan }
import ./test_helpers/downloads { PrintedRow, sheets_of }
import ./test_helpers/drawings { bounds, slice }
import ./test_helpers/page { go_to_workshop, open_boat, open_workshop, set_tonnes, steps_on_screen }

with test_tabs

// Of the layers that are glued, the first `painted` are red on every face and edge, and the rest
// are bare on every one.
fn expect_red(tab: BrowserTab, painted: Int) {
  glued = tab.count(css(".layer"))
  red = ":is(.face[fill='#a83434'], .face[fill='#771c1c'], .edge[fill^='hsl(0 64% '])"
  bare = ":is(.face[fill='#e6c99b'], .face[fill='#7a5730'], .edge[fill^='hsl(33 44% '])"
  bottom = List.filled_by(painted + 1, layer => "[data-layer='{layer}']").join(",")
  surface = "path:not([fill=none])"
  expect tab.count(css(".layer:has({red})")) == min(painted, glued)
  expect tab.count(css(".layer:is({bottom}) {surface}:not({red})")) == 0
  expect tab.count(css(".layer:not({bottom}) {surface}:not({bare})")) == 0
}

// The step, every sheet, the download and the picture all agree.
fn expect_paint(tab: BrowserTab, words: Str, painted: Int) {
  steps = steps_on_screen(tab)
  expect steps[steps.size - 2..] == [words, "Glue the flat back to a board, and hang her up."]
  sheets = tab.count(css(".template-sheet"))
  expect tab.texts(css(".template-sheet > .paint")) == List<Text>.filled(sheets, words)
  expect sheets_of(tab).map(sheet => sheet.paint?.text else "") == List.filled(sheets, words)
  expect_red(tab, painted)
}

fn expect_no_waterline(tab: BrowserTab) {
  expect tab.has_text(css(".verdict"), "Swamped")
  expect not tab.has_text(css(".workshop"), "waterline")
    and not tab.has_text(css(".workshop"), "Paint")
  expect steps_on_screen(tab).all(step => not step.is_blank())
  expect sheets_of(tab).all(sheet => sheet.paint is none)
  expect_red(tab, 0)
}

test "on a fresh page, 11 of the cutter's 18 layers are painted" {
  tab = open_workshop()
  expect tab.count(css(".template-sheet")) == 3
  words = "Her waterline is 33 mm above the keel. Paint layers 1 to 11 dark red."
  expect_paint(tab, words, 11)
  tab.type("Layers glued", "5")
  expect tab.count(css(".layer")) == 5
  expect_paint(tab, words, 11)
}

fn rows_by_sheet(tab: BrowserTab) -> List<List<PrintedRow>> {
  sheets_of(tab).map(sheet => sheet.rows)
}

test "at 12 t the cutter has 9 layers painted and the same parts, and Back brings 11 again" {
  tab = open_workshop()
  before = rows_by_sheet(tab)
  set_tonnes(tab, "12")
  expect_paint(tab, "Her waterline is 26 mm above the keel. Paint layers 1 to 9 dark red.", 9)
  expect rows_by_sheet(tab) == before
  tab.back()
  expect_paint(tab, "Her waterline is 33 mm above the keel. Paint layers 1 to 11 dark red.", 11)
}

test "in 5 mm cardboard, the middle of layer 7 is just under water" {
  tab = open_workshop("card=50")
  expect tab.is_visible("11 of 11")
  expect_paint(tab, "Her waterline is 33 mm above the keel. Paint layers 1 to 7 dark red.", 7)
}

test "the tug's waterline wets the foot of layer 10, but not its middle" {
  tab = open_workshop()
  tab.click("Tug")
  expect_paint(tab, "Her waterline is 27 mm above the keel. Paint layers 1 to 9 dark red.", 9)
}

test "the 60 cm cutter has 21 layers painted, on either paper" {
  tab = open_workshop("cm=60&card=40&sheets=small")
  expect tab.count(css(".piece")) == 95 and tab.count(css(".template-sheet")) == 31
  words = "Her waterline is 83 mm above the keel. Paint layers 1 to 21 dark red."
  expect_paint(tab, words, 21)
  expect tab.count(css("[data-layer='21'] .joint[stroke='#f6dcc8']")) == 2
  expect tab.count(css("[data-layer='22'] .joint[stroke='#24160a']")) == 2
  for _ in 0..4 { tab.press_in(css(".turntable"), "up") }
  expect_red(tab, 21)
  tab.click("A3 or Tabloid")
  expect_paint(tab, words, 21)
}

test "a light little tug has one layer painted, or none" {
  tab = open_workshop()
  tab.click("Tug")
  tab.type("Model length", "15")
  tab.type("Cardboard", "60")
  set_tonnes(tab, "5")
  expect_paint(tab, "Her waterline is 4 mm above the keel. Paint layer 1 dark red.", 1)
  set_tonnes(tab, "1")
  expect_paint(tab, "Her waterline is 2 mm above the keel.", 0)
}

test "the paint follows the model's length, the cardboard and her shape" {
  tab = open_workshop()
  tab.type("Model length", "18")
  expect_paint(tab, "Her waterline is 25 mm above the keel. Paint layers 1 to 8 dark red.", 8)
  tab.type("Cardboard", "20")
  expect_paint(tab, "Her waterline is 25 mm above the keel. Paint layers 1 to 12 dark red.", 12)

  // 1.67 m of her 14 comes to 21.4 mm of 180.
  tab.type("Width", "100")
  expect tab.has_text(css(".verdict"), "Afloat, 1.67 m deep.")
  expect_paint(tab, "Her waterline is 21 mm above the keel. Paint layers 1 to 11 dark red.", 11)
}

test "a swamped boat's model has no waterline and no paint, until she's lightened" {
  tab = open_workshop()
  set_tonnes(tab, "51.72")
  expect_no_waterline(tab)
  set_tonnes(tab, "51.71")
  expect_paint(tab, "Her waterline is 46 mm above the keel. Paint layers 1 to 15 dark red.", 15)
}

test "her weight changes no part's shape, label or place, even if it swamps her" {
  tab = open_workshop("cm=30&card=60&sheets={each("small", "large")}")
  before = rows_by_sheet(tab)
  for tonnes in ["1", "51.71", "2000"] {
    set_tonnes(tab, tonnes)
    expect tab.value("Weight in tonnes") == tonnes and rows_by_sheet(tab) == before
  }
}

test "in the browser's layout, the words on paint are on their sheet and touch nothing else" {
  set_time_limit(120s)

  // The first model starts with a tab, and the second has the longest words, at 104 mm and 52
  // layers.
  tab = open_workshop(
    each(
      "shape=45-10-50-25-95-15-95-30-95-80&kg=19000&cm=15&card=10",
      "shape=0-0-100-0-0-0-0-0-0-0&kg=3000&cm=80&card=20&sheets=small",
    )
  )
  tab.set_printing(true)

  // With no tab in its first row, a later sheet has the margin's number right under the words too.
  sheet = ".paper:{each("first", "last")}-child svg"
  (edge, words) = (tab.bounding_box(css(sheet)), tab.bounding_box(css("{sheet} .paint")))
  expect edge.x < words.x and words.x + words.width < tab.bounding_box(css("{sheet} .ruler")).x
  others = tab.bounding_boxes(css("{sheet} :is(path, rect, text):not(.paint)"))
  expect others.size > 5 and others.all(other => not other.overlaps(words))
}

// This measures the plan with a ruler. It's true to 0.02 mm, so it
// lets a height that's nearer than that to a tie go either way.
test "any model's waterline is where the plan draws it, at the model's scale" (
  shape: Design,
  load: Setting,
  stock: Stock,
) {
  set_time_limit(120s)
  capacity = Plan(shape).buoyancy.capacity()
  tab = open_boat(Design { ..shape, weight: 1_000 + (capacity - 1_000) * load / 100 }, stock)
  profile = bounds(slice(tab, "profile", "the centerline"))
  draft = profile.bottom - slice(tab, "profile", "the waterline")[0].y
  height = draft / profile.width() * F64(stock.length_cm * 10)

  go_to_workshop(tab)
  steps = steps_on_screen(tab)
  step = steps[steps.size - 2]
  numbers = step.words().list().filter_map(word => word.to_int())
  painted = if numbers.size > 1 { numbers[numbers.size - 1] } else { 0 }
  thickness = F64(stock.thickness_tenths) / 10.0
  expect height.is_near(F64(numbers[0]), 0.52)
  expect height.is_near(F64(painted) * thickness, thickness / 2.0 + 0.02)
  expect tab.texts(css(".paint")) == List.filled(tab.count(css(".template-sheet")), step)
  expect_red(tab, painted)
}
