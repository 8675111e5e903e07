// Reads back which paper the templates are on, and how that changes the parts to cut.
import test_tabs { BrowserTab, css }
import ./fleet
import ./model { Stock }
import ./test_helpers/downloads { PrintedRow, rows_of }
import ./test_helpers/measuring { expect_fit_to_cut }
import ./test_helpers/page { has_step, labels_of, open_workshop, paper_shown }

with test_tabs

test "the 30 cm cutter is whole on three large sheets, if no paper has been chosen" {
  tab = open_workshop("cm=30&card=30{each("", "&sheets=huge", "&sheets=", "&sheets=Small")}")
  expect tab.has_text(css(".bill"), "take 3 sheets of A3 or Tabloid.")
  expect paper_shown(tab) == ["A3 or Tabloid"]
  expect tab.texts(css(".template text")).all(label => label.to_int() is not none)
  expect tab.count(css(".part-count")) == 0 and not has_step(tab, "letter order")
}

test "pressing the paper that's already shown chooses it, and Back takes the choice away" {
  tab = open_workshop()
  expect paper_shown(tab) == ["A4 or Letter"]
  tab.click("A4 or Letter")
  tab.type("Model length", "38")
  expect paper_shown(tab) == ["A4 or Letter"] and tab.address().ends_with("&sheets=small")
  tab.back()
  tab.back()
  tab.type("Model length", "25")
  expect paper_shown(tab) == ["A3 or Tabloid"] and not tab.address().contains("sheets")
}

test "on small paper, the 30 cm cutter has 35 parts and a step on butting them" {
  tab = open_workshop("cm=30&card=30&sheets=small")
  expect tab.texts(css(".part-count")) == ["There are 35 parts to cut out."]
  expect tab.count(css(".piece")) == 35 and has_step(tab, "letter order, with a at the stern")
  expect labels_of(tab, 8) == ["8"] and labels_of(tab, 20) == ["20", "20"]
  for layer in 9..=19 { expect labels_of(tab, layer) == ["{layer}a", "{layer}b"] }
  expect_fit_to_cut(fleet.design_of(:cutter), Stock { length_cm: 30, thickness_tenths: 30 }, :small)
}

test "a model that's longer than its paper has no joints if each piece fits" {
  tab = open_workshop("cm=25&card=60&sheets=small")
  tab.click("Yacht")
  expect tab.count(css(".part-count")) == 0 and not has_step(tab, "letter order")
  expect_fit_to_cut(fleet.design_of(:yacht), Stock { length_cm: 25, thickness_tenths: 60 }, :small)
}

test "the 60 cm cutter has 95 parts on small paper and 65 on large, and Back undoes the choice" {
  tab = open_workshop("cm=60&card=40&sheets=small")
  expect tab.has_text(css(".bill"), "35 layers make a stack 140 mm high, at a scale of 1:23.3.")
  expect tab.has_text(css(".bill"), "of A4 or Letter.")
    and tab.is_visible("She comes out 598 mm long.")
  expect tab.is_visible("There are 95 parts to cut out.") and tab.count(css(".piece")) == 95
  for layer in 1..=30 {
    expect labels_of(tab, layer) == ["{layer}a", "{layer}b", "{layer}c"]
  }

  for layer in 31..=35 { expect labels_of(tab, layer) == ["{layer}"] }

  tab.click("A3 or Tabloid")
  expect tab.has_text(css(".bill"), "35 layers make a stack 140 mm high, at a scale of 1:23.3.")
  expect tab.has_text(css(".bill"), "of A3 or Tabloid.")
    and tab.is_visible("She comes out 598 mm long.")
  expect tab.is_visible("There are 65 parts to cut out.") and tab.count(css(".piece")) == 65
  for layer in 1..=29 { expect labels_of(tab, layer) == ["{layer}a", "{layer}b"] }
  expect labels_of(tab, 30) == ["30", "30"]

  tab.back()
  expect tab.is_visible("There are 95 parts to cut out.")
}

// For each row that a layer has, the labels in it.
fn labels_by_row(rows: [PrintedRow], layer: Int) -> List<List<Text>> {
  rows.filter(row => row.number == layer).map(row => row.labels.map(label => label.text))
}

fn lettered_labels(tab: BrowserTab) -> List<Text> {
  tab.texts(css(".template text")).filter(label => label.to_int() is none)
}

test "at 38 cm a layer's two pieces share a row, and no layer has a letter" {
  tab = open_workshop("cm=38&card=30")
  expect labels_by_row(rows_of(tab), 25) == [["25", "25"]]
  expect lettered_labels(tab).is_empty()
}

test "at 39 cm a layer's two pieces have a row each, and only the longest layers have letters" {
  tab = open_workshop("cm=39&card=30")
  expect labels_by_row(rows_of(tab), 26) == [["26"], ["26"]]
  expect lettered_labels(tab) == ["24a", "24b", "25a", "25b"]
  expect tab.texts(css(".part-count")) == ["There are 33 parts to cut out."]
}
