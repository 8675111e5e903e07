// Reads back what a builder is told to do, on the screen, on paper and in the download.
import test_tabs { BrowserTab, css }
import ./design { Design }
import ./fleet
import ./model { Stock }
import ./paper { Paper }
import ./test_helpers/downloads { download, rows_in, words_above_sheets }
import ./test_helpers/drawings { bounds, snip }
import ./test_helpers/page {
  has_step, open_workshop, open_workshop_with, open_workshop_with_tug, steps_on_screen, tab_count,
}

with test_tabs

const print_step = "Print the templates at 100% with the page’s Print button, not from a downloaded file. Paste them on cardboard and cut them out."

fn as_a_page(name: Str, steps: [Text]) -> Text {
  var words = "{name} To build her"
  for index, step in steps { words.add(" {index + 1}. {step}") }
  words
}

test "a fresh page says to stack by the solid red lines, on each sheet and in the step on gluing" {
  tab = open_workshop()
  expect tab.texts(css(".template-sheet > text:nth-of-type(2)")) == List<Text>.filled(
    3,
    "For 3 mm cardboard. Layer 1 is the keel. Stack face up, with the straight edges and the solid red lines together.",
  )
  expect steps_on_screen(tab)[1]
    == "Glue them face up, starting with 1 at the keel. Keep the straight edges and the solid red lines together."
  expect_lined_up(download(tab))
}

test "a fresh page's download begins with her name and six steps, which aren't counted as a sheet" {
  tab = open_workshop()
  steps = steps_on_screen(tab)
  expect steps[2..] == [
    "Leave each grey tab on until you glue its piece. Then snip it off along the black dots.",
    "The top layers are just bow and stern. Set each square end on the dashed line below it.",
    "Her waterline is 33 mm above the keel. Paint layers 1 to 11 dark red.",
    "Glue the flat back to a board, and hang her up.",
  ]
  expect words_above_sheets(download(tab)) == as_a_page("Marigold", steps)
  expect tab.has_text(css(".bill"), "take 3 sheets")
  expect tab.texts(css(".template-sheet > text:first-of-type"))
    == List.filled_by(3, index => "Marigold, sheet {index + 1} of 3")
}

// The screen, the paper and the download each have all of the steps, just once.
fn expect_same_steps(tab: BrowserTab, file: Str, name: Str) {
  steps = steps_on_screen(tab)
  expect words_above_sheets(file) == as_a_page(name, steps)
  expect tab.texts(css(".step")).is_empty()
  tab.set_printing(true)
  expect tab.texts(css(".step")) == steps and steps_on_screen(tab).is_empty()
  expect_whole_page(tab)
  tab.set_printing(false)
}

// As the browser lays it out, each line is on the page, and below the one before.
fn expect_whole_page(tab: BrowserTab) {
  page = tab.bounding_box(css(".steps-page"))
  expect page.y + page.height <= tab.bounding_box(css(".paper:first-child svg")).y
  var used_to = page.y
  for box in tab.bounding_boxes(css(".steps-page > :is([font-weight], .step)")) {
    expect page.x < box.x and box.x + box.width < page.x + page.width and box.y >= used_to
    used_to = box.y + box.height
  }

  expect used_to < page.y + page.height
}

// A builder is told to keep only the solid red lines together, and they're all at one place along
// the boat. A layer that has none of those is placed by the step on dashed lines.
fn expect_lined_up(file: Str) {
  expect file.contains("the solid red lines together") and not file.contains("the red lines")
  rows = rows_in(file)
  lines = rows.flat_map(row => row.middle_marks)
  expect lines.all(line => line[0].x == lines[0][0].x)
  for row in rows {
    if not rows.any(own => own.number == row.number and not own.middle_marks.is_empty()) {
      expect rows.any(below => below.number == row.number - 1 and not below.end_marks.is_empty())
      expect words_above_sheets(file).contains("Set each square end on the dashed line below it.")
    }
  }
}

// Two lettered parts in a row are to be butted unless the steps name the first. So they have to
// name just those that don't reach the next, from the keel up.
fn expect_butted_parts_meet(file: Str) {
  rows = rows_in(file)
  labels = rows.flat_map(row => row.labels).map(label => label.text)
  parts = rows.flat_map(row => row.cuts).map(cut => bounds(snip(cut).part))
  var apart = List<Text>()
  for next in 1..labels.size {
    follows_in_layer = labels[next].to_int() is none and not labels[next].ends_with("a")
    if follows_in_layer and parts[next - 1].right != parts[next].left {
      apart.push(labels[next - 1])
    }
  }

  words = words_above_sheets(file).replace(",", "").words().list().map(word => copy word)
  expect words.filter(word => word.to_int() is none and labels.has(word)) == apart
}

test "any model can be built from its paper or its download alone" (
  design: Design,
  stock: Stock,
  chosen: Paper?,
) {
  set_time_limit(120s)
  tab = open_workshop_with(design, stock, chosen)
  file = download(tab)
  expect words_above_sheets(file).contains(" 1. {print_step} 2. ")
  expect_lined_up(file)
  expect_butted_parts_meet(file)
  expect_same_steps(tab, file, "Marigold")
}

test "the coarse little yacht has a step on tabs, and none on square ends" {
  tab = open_workshop_with(fleet.design_of(:yacht), Stock { length_cm: 15, thickness_tenths: 60 })
  expect [1, 2, 3, 4].map(layer => tab_count(tab, layer)) == [1, 1, 0, 0]
  expect has_step(tab, "snip") and not has_step(tab, "square end")
}

test "the steps on tabs and square ends come and go with the sheets' tabs and dashed lines" {
  tab = open_workshop_with_tug()
  for (boat, length, thickness, has_tabs, has_square_ends) in [
    ("Cutter", "24", "30", true, true),
    ("Yacht", "15", "60", true, false),
    ("Tug", "38", "60", false, true),
  ] {
    tab.click(boat)
    tab.type("Model length", length)
    tab.type("Cardboard", thickness)
    expect (tab.count(css(".number-tab")) > 0) == has_tabs
    expect (tab.count(css(".end-mark")) > 0) == has_square_ends
    expect has_step(tab, "snip") == has_tabs and has_step(tab, "square end") == has_square_ends
  }
}

test "a joint is no square end, and has no dashed line" {
  tab = open_workshop("shape=0-0-0-0-0-0-0-0-0-0&kg=1000&cm=29&card=60&sheets=small")
  expect has_step(tab, "letter order") and not has_step(tab, "square end")
  expect tab.count(css(".end-mark")) == 0
}

test "a swamped boat has five steps everywhere, and none on a waterline or paint" {
  tab = open_workshop("kg=60000")
  file = download(tab)
  expect steps_on_screen(tab).size == 5
  expect not file.contains("waterline") and not file.contains("Paint")
  expect_same_steps(tab, file, "Marigold")
}

test "the page of steps has all of a wide name" {
  name = each("🚤", "W").repeat(24)
  tab = open_workshop("name={name}")
  expect_same_steps(tab, download(tab), name)
}

test "the 60 cm cutter's download has her steps, and below them 31 sheets at true size" {
  tab = open_workshop("cm=60&card=40&sheets=small")
  file = download(tab)
  expect_same_steps(tab, file, "Marigold")
  expect file.contains("viewBox='0 0 258 6016' width='258mm' height='6016mm'")
  pages = file.split_text("<g transform='translate(0 ").list()[1..]
  expect pages.map(page => page.cut(')').0.to_int() else -1) == List.filled_by(32, at => at * 188)
  expect pages.all(page => page.contains(`viewBox="0 0 258 188" width="258" height="188"`))
  expect pages[1].contains("sheet 1 of 31")
}

const butt_step = "Butt each layer’s parts together in letter order, with a at the stern."

test "the step on butting names each separate stern piece that has a letter" {
  set_time_limit(120s)
  (query, gaps) = each(
    ("cm=60&card=40&sheets=small", " But leave a gap after 30a, which is a separate stern piece."),
    ("cm=60&card=40&sheets=large", ""),
    (
      "cm=60&card=20&sheets=small",
      " But leave a gap after 58a, 59a and 60a, which are separate stern pieces.",
    ),
    (
      "cm=80&card=20&sheets=large",
      " But leave a gap after 77a and 78a, which are separate stern pieces.",
    ),
    (
      "cm=80&card=20&sheets=small",
      " But leave a gap after 77a, 78a, 79a and 80a, which are separate stern pieces.",
    ),
  )
  expect steps_on_screen(open_workshop(query))[2] == "{butt_step}{gaps}"
}

test "the longest list of gaps is right, and fits the page of steps" {
  set_time_limit(120s)
  tab = open_workshop("shape=100-100-100-100-100-100-100-100-100-100&cm=80&card=20&sheets=small")
  file = download(tab)
  expect_butted_parts_meet(file)
  expect_same_steps(tab, file, "Marigold")
}

test "the 60 cm cutter's download warns against printing it" {
  tab = open_workshop("cm=60&card=40&sheets=small")
  expect steps_on_screen(tab)[0] == print_step
  expect words_above_sheets(download(tab)).starts_with("Marigold To build her 1. {print_step} 2. ")
}
