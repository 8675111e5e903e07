// Reads back which templates the tab shows.
import test_tabs { css }
import ./test_helpers/drawings { bounds, drawn }
import ./test_helpers/page { expect_layers, open_workshop_with_tug }

with test_tabs

// The tug is 0.227 as high as she is long, and the yacht is 0.199.
test "there's one template for each layer, as the boat and the materials change" {
  tab = open_workshop_with_tug()
  expect_layers(tab, 18)
  tab.type("Cardboard", "15")
  expect_layers(tab, 36)
  tab.type("Model length", "38")
  expect_layers(tab, 57)
  tab.type("Cardboard", "60")
  expect_layers(tab, 14)
  tab.click("Yacht")
  expect_layers(tab, 12)
}

test "both pieces of a split layer carry its number" {
  expect open_workshop_with_tug().texts(css("[data-number='14'] text")) == ["14", "14", "14"]
}

test "dashed lines show where the square ends of the layer above go" {
  tab = open_workshop_with_tug()
  above = bounds(drawn(tab, "[data-number='16'] .piece"))
  expect drawn(tab, "[data-number='15'] .end-mark").map(spot => spot.x) == [above.left, above.left]
  expect tab.count(css("[data-number='13'] .end-mark")) == 2
  expect tab.count(css("[data-number='12'] .end-mark")) == 0
}

test "a swamped boat can still be built" {
  tab = open_workshop_with_tug()
  tab.type("Weight", "330")
  expect_layers(tab, 18)
}
