import test_tabs { css, open_tab }
import ./test_helpers/drawings { bounds, drawn, slice }
import ./test_helpers/page { set_tonnes }

with test_tabs

test "a boat's button sets every slider" {
  tab = open_tab("/")
  tab.click("Tug")
  expect tab.texts(css(".controls .reading")).join(", ")
    == "18.00 m, 6.01 m, 2.97 m, boxy, shallow, jaunty, upright, bluff, upright, round"
  expect tab.value("Tug to yacht") == "0" and tab.value("Weight in tonnes") == "105"
  tab.type("Tug to yacht", "120")
  expect tab.value("Width") == "10" and tab.texts(css(".boats [aria-pressed=true]")) == ["Yacht"]
}

test "each slider redraws the boat, and leaves the other sliders alone" {
  tab = open_tab("/")
  var settings = Dial.all.map(dial => tab.value(dial.label))
  for index, dial in Dial.all {
    before = slice(tab, "half_breadth", "the waterline")
    tab.type(dial.label, "83")
    settings[index] = "83"
    expect slice(tab, "half_breadth", "the waterline") != before
    expect Dial.all.map(other => tab.value(other.label)) == settings
  }
}

test "more weight sinks her deeper" {
  tab = open_tab("/")
  before = bounds(drawn(tab, "[data-view=profile] .wetted"))
  tab.type("Weight", "160")
  expect tab.value("Weight in tonnes") == "39.8"
  after = bounds(drawn(tab, "[data-view=profile] .wetted"))
  expect after.top < before.top and after.bottom == before.bottom
  expect after.top == slice(tab, "profile", "the waterline")[0].y
  expect bounds(drawn(tab, "[data-view=body] .wetted")).top == after.top
  expect drawn(tab, "[data-view=half_breadth] .wetted")
    == slice(tab, "half_breadth", "the waterline")
}

test "the hatching under the weight's slider starts where she's swamped" {
  tab = open_tab("/")
  tab.click("Tug")
  safe = tab.bounding_box(css(".limit div")).width / tab.bounding_box(css(".limit")).width
  expect (safe * 330.0).is_near(226.5, 0.6)
  tab.type("Weight", "226")
  expect tab.count(css(".stamp")) == 0
  tab.type("Weight", "227")
  expect tab.count(css(".stamp")) == 1
}

test "she floats at the capacity that's quoted, and past it is swamped and has no waterline" {
  tab = open_tab("/")
  tab.click("Tug")
  expect tab.texts(css(".verdict")) == ["Afloat, 2.06 m deep. She can weigh up to 182.23 t."]

  set_tonnes(tab, "182.24")
  expect tab.texts(css(".verdict")) == ["Swamped. Lighten her to 182.23 t, or give her more hull."]
  expect tab.texts(css(".stamp text")) == ["SWAMPED", "She can weigh no more than 182.23 t"]
  expect tab.count(css("[data-slice='the waterline'], .sea")) == 0
  expect drawn(tab, "[data-view=profile] .wetted").is_empty()
  expect tab.texts(css(".particulars text")).count(text => text == "none") == 3
  expect not tab.has_text(css(".key"), "Waterline")

  set_tonnes(tab, "182.23")
  expect tab.texts(css(".verdict")) == ["Afloat, 2.97 m deep. She can weigh up to 182.23 t."]
  expect tab.count(css("[data-slice='the waterline'], .sea")) == 4 and tab.count(css(".stamp")) == 0
  expect tab.has_text(css(".key"), "Waterline")
}

test "shrinking the hull swamps her too" {
  tab = open_tab("/")
  tab.type("Length", "0")
  expect tab.count(css(".stamp")) == 1
}

test "a weight that can't be used is pointed out, until it's corrected or the boat changes" {
  tab = open_tab("/")
  set_tonnes(tab, each("", "heavy", "0", "2001", "1,000", "1,000.5", "1,2,3", "12,", "0,5"))
  expect tab.texts(css(".load [role=alert]"))
    == ["Type a number from 1 to 2000, such as 12.5 or 1200."]
  expect tab.texts(css(".particulars text")).last() == "24 t"
  set_tonnes(tab, "24")
  expect tab.count(css(".load [role=alert]")) == 0

  set_tonnes(tab, "heavy")
  tab.type("Weight", "100")
  expect tab.count(css(".load [role=alert]")) == 0 and tab.value("Weight in tonnes") == "10"
}

test "a weight can have a decimal comma" {
  (typed, taken) = each(("12,5", "12.5"), ("12,35", "12.35"))
  tab = open_tab("/")
  set_tonnes(tab, typed)
  expect tab.value("Weight in tonnes") == taken and tab.count(css(".load [role=alert]")) == 0
  expect tab.texts(css(".particulars text")).last() == "{taken} t"
}

test "the field shows the weight that was used, even if rounding leaves the boat as she was" {
  tab = open_tab("/")
  set_tonnes(tab, "24.004")
  expect tab.value("Weight in tonnes") == "24"
}

test "leaving a bad weight doesn't move the sliders out from under the pointer" {
  tab = open_tab("/")
  before = tab.bounding_box(css("#dial-width"))
  set_tonnes(tab, "heavy")
  expect tab.bounding_box(css("#dial-width")) == before
}
