import test_tabs { BrowserTab, css }
import ./design { Design }
import ./fleet
import ./model { Stock }
import ./reading { open_boat }

with test_tabs

fn open_model(design: Design, stock: Stock) -> BrowserTab {
  page = open_boat(design, stock)
  page.click("Cardboard model")
  page
}

// The numbers in a template's row, but for the one in the margin, which isn't cut out.
fn numbers_of(page: BrowserTab, layer: Int) -> List<Text> {
  page.texts(css("[data-number='{layer}'] text:not(.layer-number)"))
}

test "the slivers of the small yacht's keel are each numbered" {
  page = open_model(fleet.design_of(:yacht), Stock { length: 15, thickness: 10 })
  expect page.count(css(".template")) == 29
  for layer in 1..=9 { expect numbers_of(page, layer) == ["{layer}"] }
}

test "so are the tug's keel and the top of her bow" {
  page = open_model(fleet.design_of(:tug), Stock { length: 24, thickness: 30 })
  expect numbers_of(page, 18) == ["18"]
  expect numbers_of(page, 1) == ["1"]
}
