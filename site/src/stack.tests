import test_tabs { BrowserTab, css, open_tab }
import ./outline { Spot }
import ./reading { bounds, drawn, snip }

with test_tabs

fn open_tug() -> BrowserTab {
  tab = open_tab("/")
  tab.click("Tug")
  tab.click("Cardboard model")
  tab
}

fn face(tab: BrowserTab, layer: Int) -> List<Spot> { drawn(tab, "[data-layer='{layer}'] .face") }

test "the stack is built from the keel up" {
  tab = open_tug()
  expect tab.count(css(".layer")) == 18
  tab.type("Layers glued", "5")
  expect tab.count(css(".layer")) == 5 and tab.is_visible("5 of 18")
  expect bounds(face(tab, 5)).top < bounds(face(tab, 1)).top
  expect tab.count(css(".template")) == 18
}

test "a stack keeps up when the number of layers changes under it" {
  tab = open_tug()
  tab.type("Layers glued", "17")
  tab.type("Cardboard", "60")
  expect tab.count(css(".layer")) == 9 and tab.is_visible("9 of 9")
  tab.type("Layers glued", "8")
  tab.type("Layers glued", "9")
  tab.type("Cardboard", "15")
  expect tab.count(css(".layer")) == 36 and tab.value("Layers glued") == "36"
}

test "seen square on, a layer is as long as its template" {
  tab = open_tug()
  for _ in 0..4 { tab.press_in(css(".turntable"), "right") }
  template = bounds(drawn(tab, "[data-number='7'] .piece"))
  expect bounds(face(tab, 7)).width().is_near(template.width(), 0.02)
}

test "a piece's tab isn't in the stack" {
  tab = open_tug()
  keel = snip(drawn(tab, "[data-number='1'] .piece"))
  expect keel.tab is not none and face(tab, 1).size == keel.piece.size
}

test "seen from below, the keel is painted last" {
  tab = open_tug()
  expect tab.attribute(css(".layer:last-child"), "data-layer") == "18"
  for _ in 0..4 { tab.press_in(css(".turntable"), "up") }
  expect tab.attribute(css(".layer:last-child"), "data-layer") == "1"
}

test "the model turns only while it's held" {
  tab = open_tug()
  before = face(tab, 7)
  tab.point_at(css(".turntable"), 0.0, 0.0)
  tab.pointer_down()
  tab.point_at(css(".turntable"), 30.0, 0.0)
  tab.pointer_up()
  turned = face(tab, 7)
  tab.point_at(css(".turntable"), 60.0, 0.0)
  expect turned != before and face(tab, 7) == turned
}
