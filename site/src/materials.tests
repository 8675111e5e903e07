// Reads back the Materials panel, as the model's length and her cardboard change.
import test_tabs { BrowserTab, css }
import ./test_helpers/page {
  expect_layers, go_to_workshop, open_workshop, open_workshop_with_tug, paper_shown,
}

with test_tabs

test "the bill of materials matches the sheets" {
  tab = open_workshop_with_tug()
  sheets = tab.count(css(".template-sheet"))
  expect tab.texts(css(".bill")) == [
    "18 layers make a stack 54 mm high, at a scale of 1:75. The templates take {sheets} sheets of A4 or Letter.",
  ]
  tab.type("Model length", "25")
  expect tab.has_text(css(".bill"), "A3 or Tabloid")
}

test "the length that's quoted follows the boat and the materials" {
  tab = open_workshop()
  expect tab.is_visible("She comes out 238 mm long.")
  tab.click("Yacht")
  tab.type("Model length", "15")
  tab.type("Cardboard", "10")
  expect tab.is_visible("She comes out 148 mm long.")
  tab.type("Cardboard", "60")
  expect tab.is_visible("She comes out 131 mm long.")
  expect tab.has_text(css(".bill"), "at a scale of 1:113.3.")
  expect_layers(tab, 4)
}

fn says_why(tab: BrowserTab) -> Bool {
  tab.has_text(css(".bench"), "Over 38 cm, the cardboard is at least 2 mm")
}

test "the cardboard thickens past 38 cm and stays thick, and a chosen paper stays too" {
  set_time_limit(120s)
  tab = open_workshop()
  tab.type("Cardboard", "10")
  tab.type("Model length", "38")
  expect paper_shown(tab) == ["A3 or Tabloid"] and tab.value("Cardboard") == "10"
  expect not says_why(tab)
  tab.type("Model length", "39")
  expect tab.value("Cardboard") == "20" and says_why(tab)
  tab.type("Model length", "20")
  expect tab.value("Cardboard") == "20" and paper_shown(tab) == ["A4 or Letter"]
  expect not says_why(tab)

  tab.click("A3 or Tabloid")
  tab.click("Tug")
  expect tab.has_text(css(".bill"), "of A3 or Tabloid.")
  tab.click("Copy link")
  friend = open_workshop(tab.copied()?.cut('?').1 else panic("a link was copied"))
  tab.reload()
  go_to_workshop(tab)
  for page in [tab, friend] {
    expect paper_shown(page) == ["A3 or Tabloid"] and page.value("Model length") == "20"
    expect page.attribute(css(".paper-large .paper:first-child svg"), "viewBox") == "0 0 398 258"
  }
}

test "a long model's cardboard is 2 mm if a link or the slider asks for less" {
  tab = open_workshop("cm=39&card=19")
  expect tab.value("Cardboard") == "20" and says_why(tab)
  for (asked, given) in [("15", "20"), ("21", "21"), ("10", "20")] {
    tab.type("Cardboard", asked)
    expect tab.value("Cardboard") == given
  }

  shortened = open_workshop("cm=39&card=10")
  shortened.type("Model length", "38")
  expect shortened.value("Cardboard") == "20"
}

test "the length runs to 80 cm, and a link for more gets the usual length" {
  tab = open_workshop("cm=81&card=60")
  expect tab.value("Model length") == "24"
  tab.click("Yacht")
  tab.type("Model length", "80")
  expect tab.is_visible("She comes out 794 mm long.")
    and tab.is_visible("There are 48 parts to cut out.")
}

test "the 15 cm cutter in 6 mm cardboard has 5 layers, on just one sheet" {
  expect open_workshop("cm=15&card=60").texts(css(".bill, .real-length")) == [
    "5 layers make a stack 30 mm high, at a scale of 1:93.3. The templates take 1 sheet of A4 or Letter.",
    "She comes out 146 mm long.",
  ]
}
