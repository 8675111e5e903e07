import test_tabs { BrowserTab, css, open_tab }
import ./test_helpers/drawings { slice }
import ./test_helpers/page { go_to_workshop }

with test_tabs

test "a boat's address brings back all that was chosen" {
  tab = open_tab("/")
  tab.click("Trawler")
  tab.type("Stern shape", "77")
  tab.type("Weight", "160")
  tab.type("Name", "Salt & <Pépper> #2+ 100%")
  tab.click("Blueprint")
  waterline = slice(tab, "half_breadth", "the waterline")
  go_to_workshop(tab)
  tab.type("Model length", "31")
  tab.type("Cardboard", "45")

  friend = open_tab(tab.address(), browser: "phone")
  expect friend.texts(css(".boat-name")) == ["Salt & <Pépper> #2+ 100%"]
  expect friend.value("Stern shape") == "77" and friend.value("Weight in tonnes") == "39.8"
  expect slice(friend, "half_breadth", "the waterline") == waterline
  expect friend.count(css(".sheet > g[fill='#17406f']")) == 1
  go_to_workshop(friend)
  expect friend.value("Model length") == "31" and friend.value("Cardboard") == "45"
}

test "Back undoes a whole slide, and brings back the boat that it replaced" {
  tab = open_tab("/")
  tab.type("Width", "90")
  for position in ["70", "40", "0"] { tab.type("Tug to yacht", position) }
  expect tab.value("Width") == "70"
  tab.back()
  expect tab.value("Width") == "90"
  tab.back()
  expect tab.value("Width") == "40"
  tab.forward()
  tab.reload()
  expect tab.value("Width") == "90"
}

test "a mangled address keeps the parts that make sense" {
  tab = open_tab("/?shape=100-101-x-7&kg=5&paper=vellum&cm=99&card=0&name=%07{"W".repeat(50)}")
  expect Dial.all[..5].map(dial => tab.value(dial.label)) == ["100", "40", "70", "7", "65"]
  expect tab.value("Weight in tonnes") == "24" and tab.value("Name") == "W".repeat(24)
  go_to_workshop(tab)
  expect tab.value("Model length") == "24" and tab.value("Cardboard") == "30"
}

test "a name can be cleared, and can have a space typed at its end" {
  tab = open_tab("/")
  tab.type("Name", "")
  expect tab.value("Name") == "" and tab.texts(css(".boat-name")) == ["Unnamed"]
  tab.type("Name", "Mary ")
  expect tab.value("Name") == "Mary "
}
