import test_tabs { BrowserTab, css, open_tab }
import ./svg_path { Spot }
import ./test_helpers/downloads { rows_of }
import ./test_helpers/drawings { bounds, drawn, snip }
import ./test_helpers/page { open_workshop, open_workshop_with_tug }

with test_tabs

fn face(tab: BrowserTab, layer: Int) -> List<Spot> { drawn(tab, "[data-layer='{layer}'] .face") }

test "the stack is built from the keel up" {
  tab = open_workshop_with_tug()
  expect tab.count(css(".layer")) == 18
  tab.type("Layers glued", "5")
  expect tab.count(css(".layer")) == 5 and tab.is_visible("5 of 18")
  expect bounds(face(tab, 5)).top < bounds(face(tab, 1)).top
  expect tab.count(css(".template")) == 18
}

test "a stack keeps up when the number of layers changes under it" {
  tab = open_workshop_with_tug()
  tab.type("Layers glued", "17")
  tab.type("Cardboard", "60")
  expect tab.count(css(".layer")) == 9 and tab.is_visible("9 of 9")
  tab.type("Layers glued", "8")
  tab.type("Layers glued", "9")
  tab.type("Cardboard", "15")
  expect tab.count(css(".layer")) == 36 and tab.value("Layers glued") == "36"
}

test "seen square on, a layer is as long as its template" {
  tab = open_workshop_with_tug()
  for _ in 0..4 { tab.press_in(css(".turntable"), "right") }
  template = bounds(drawn(tab, "[data-number='7'] .piece"))
  expect bounds(face(tab, 7)).width().is_near(template.width(), 0.02)
}

test "a piece's tab isn't in the stack" {
  tab = open_workshop_with_tug()
  keel = snip(drawn(tab, "[data-number='1'] .piece"))
  expect keel.tab is not none and face(tab, 1).size == keel.part.size
}

test "each joint of the layers that are glued has a line, on either paper" {
  expect open_workshop_with_tug().count(css(".joint")) == 0
  tab = open_workshop("cm=60&card=40&sheets=small")
  expect tab.count(css(".joint")) == 29 * 2 + 1
  expect [29, 30, 31].map(layer => tab.count(css("[data-layer='{layer}'] .joint"))) == [2, 1, 0]
  tab.click("A3 or Tabloid")
  expect tab.count(css(".joint")) == 29
  tab.type("Layers glued", "5")
  expect tab.count(css(".joint")) == 5
}

test "seen square on, a joint is where its parts meet, across the face and down the edge" {
  tab = open_workshop("cm=60&card=40")
  for _ in 0..4 { tab.press_in(css(".turntable"), "right") }
  rows = rows_of(tab)
  for layer in [1, 14, 29] {
    part = snip(rows.filter(row => row.number == layer)[1].cuts[0]).part
    [back, corner, foot] = drawn(tab, "[data-layer='{layer}'] .joint") else panic("it has a bend")
    expect [back, corner, foot].all(spot => spot.x.is_near(part[0].x - 300.0, 0.011))
    tilt = F64(12).to_radians()
    expect (corner.y - back.y).is_near(part[1].y * tilt.sin(), 0.02)
    expect (foot.y - corner.y).is_near(4.0 * tilt.cos(), 0.02)
  }
}

test "all of the largest model stays in view, however she's turned" {
  set_time_limit(120s)
  tab = open_workshop("shape=100-100-100-100-100-100-100-100-100-100&cm=80&card=60&sheets=small")
  for (key, presses) in [("left", 5), ("down", 2), ("right", 18), ("up", 8), ("left", 18)] {
    for _ in 0..presses { tab.press_in(css(".turntable"), key) }
    frame = tab.bounding_box(css(".turntable"))
    for box in tab.bounding_boxes(css(".layer")) {
      expect frame.x < box.x and box.x + box.width < frame.x + frame.width
      expect frame.y < box.y and box.y + box.height < frame.y + frame.height
    }
  }
}

test "seen from below, the keel is painted last" {
  tab = open_workshop_with_tug()
  expect tab.attribute(css(".layer:last-child"), "data-layer") == "18"
  for _ in 0..4 { tab.press_in(css(".turntable"), "up") }
  expect tab.attribute(css(".layer:last-child"), "data-layer") == "1"
}

test "the model turns only while it's held" {
  tab = open_workshop_with_tug()
  before = face(tab, 7)
  tab.point_at(css(".turntable"), 0.0, 0.0)
  tab.pointer_down()
  tab.point_at(css(".turntable"), 30.0, 0.0)
  tab.pointer_up()
  turned = face(tab, 7)
  tab.point_at(css(".turntable"), 60.0, 0.0)
  expect turned != before and face(tab, 7) == turned
}
