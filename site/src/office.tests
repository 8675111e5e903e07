import test_tabs { BrowserTab, css, open_tab }
import ./test_helpers/drawings { slice }
import ./test_helpers/page { go_to_workshop }

with test_tabs

test "a boat's address brings back all that was chosen" {
  tab = open_tab("/")
  tab.click("Trawler")
  tab.type("Stern shape", "77")
  tab.type("Weight", "160")
  tab.type("Name", "Salt & <Pépper> #2+ 100%")
  tab.click("Blueprint")
  waterline = slice(tab, "half_breadth", "the waterline")
  go_to_workshop(tab)
  tab.type("Model length", "31")
  tab.type("Cardboard", "45")

  friend = open_tab(tab.address(), browser: "phone")
  expect friend.texts(css(".boat-name")) == ["Salt & <Pépper> #2+ 100%"]
  expect friend.value("Stern shape") == "77" and friend.value("Weight in tonnes") == "39.8"
  expect slice(friend, "half_breadth", "the waterline") == waterline
  expect friend.count(css(".sheet > g[fill='#17406f']")) == 1
  go_to_workshop(friend)
  expect friend.value("Model length") == "31" and friend.value("Cardboard") == "45"
}

test "Back undoes a whole slide, and brings back the boat that it replaced" {
  tab = open_tab("/")
  tab.type("Width", "90")
  for position in ["70", "40", "0"] { tab.type("Tug to yacht", position) }
  expect tab.value("Width") == "70"
  tab.back()
  expect tab.value("Width") == "90"
  tab.back()
  expect tab.value("Width") == "40"
  tab.forward()
  tab.reload()
  expect tab.value("Width") == "90"
}

test "a mangled address keeps the parts that make sense" {
  tab = open_tab("/?shape=100-101-x-7&kg=5&paper=vellum&cm=99&card=0&name=%07{"W".repeat(50)}")
  expect Dial.all[..5].map(dial => tab.value(dial.label)) == ["100", "40", "70", "7", "65"]
  expect tab.value("Weight in tonnes") == "24" and tab.value("Name") == "W".repeat(24)
  go_to_workshop(tab)
  expect tab.value("Model length") == "24" and tab.value("Cardboard") == "30"
}

test "a link's weight is rounded down to ten kilograms" {
  tab = open_tab("/?kg=51719")
  expect tab.texts(css(".particulars text")).last() == "51.71 t"
  expect tab.texts(css(".verdict")) == ["Afloat, 2.66 m deep. She can weigh up to 51.71 t."]
  tab.visit("/?kg=51720")
  expect tab.has_text(css(".verdict"), "Swamped") and tab.count(css(".stamp")) == 1
}

test "in a link, `paper` is the plan's finish, and `sheets` is the templates' paper" {
  tab = open_tab("/?paper=blueprint&sheets=large")
  expect tab.texts(css("[aria-label=Paper] [aria-pressed=true]")) == ["Blueprint"]
  expect tab.count(css(".sheet > g[fill='#17406f']")) == 1
  go_to_workshop(tab)
  expect tab.has_text(css(".bill"), "take 2 sheets of A3 or Tabloid.")

  link = "/?name=Marigold&shape=30-40-70-35-65-40-15-20-55-100&kg=24000&paper=gallery&cm=24&card=30"
  tab.click("Gallery")
  expect tab.address() == "{link}&sheets=large"
  tab.click("A4 or Letter")
  expect tab.address() == "{link}&sheets=small"
}
