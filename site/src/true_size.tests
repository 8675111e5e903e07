// Measures the sheets of templates, as a builder with a ruler would.
import test_tabs { css }
import ./design { Design }
import ./fleet { Boat }
import ./model { Stock }
import ./paper { Paper }
import ./test_helpers/downloads { rows_of }
import ./test_helpers/drawings { bounds, drawn, snip }
import ./test_helpers/measuring { butted, expect_fit_to_cut }
import ./test_helpers/page { labels_of, open_workshop, open_workshop_with_tug }

with test_tabs

test "templates are at true size, and grow from a sliver of keel to the full beam" {
  tab = open_workshop_with_tug()
  sizes =
    List.filled_by(13, index => bounds(snip(drawn(tab, "[data-number='{index + 1}'] .piece")).part))
  for index in 1..sizes.size {
    expect sizes[index].width() > sizes[index - 1].width()
    expect sizes[index].height() >= sizes[index - 1].height()
  }

  expect sizes[0].height() < 4.0 and sizes[12].height() == 40.08
  expect drawn(tab, "[data-number='1'] .middle-mark").map(spot => spot.x) == [120.0, 120.0]
}

test "a piece of the bow is cut off square, all the way to its straight edge" {
  piece = drawn(open_workshop_with_tug(), "[data-number='16'] .piece")
  expect piece[0].y == 0.0 and piece[1].x == piece[0].x and piece[1].y == bounds(piece).bottom
  expect piece[piece.size - 1].y == 0.0
}

test "any boat's templates are at true size, apart, and on their paper" (
  design: Design,
  stock: Stock,
  chosen: Paper?,
) {
  set_time_limit(120s)
  expect_fit_to_cut(design, stock, chosen)
}

test "the widest and longest templates stay on their paper" {
  set_time_limit(120s)
  var design = fleet.design_of(each(Boat.tug, :yacht))
  design.set(:width, 100)
  expect_fit_to_cut(design, Stock { length_cm: each(24, 38), thickness_tenths: each(10, 30) })
}

test "the largest model has 120 layers of 2 mm, and its parts of 160 mm fit small paper" {
  set_time_limit(120s)
  tab = open_workshop("shape=100-100-100-100-100-100-100-100-100-100&cm=80&card=10&sheets=small")
  expect tab.value("Cardboard") == "20" and tab.has_text(css(".bill"), "120 layers")
  rows = rows_of(tab)
  expect rows.map(row => bounds(row.cuts[0]).bottom).sorted().last() == 160.0
  expect labels_of(tab, 89) == ["89a", "89b", "89c", "89d"]
  own = rows.filter(row => row.number == 89)
  expect butted(own).size == 2 and butted(own[1..]).size == 1
}

test "all of the largest model is fit to cut, on either paper" {
  set_time_limit(120s)
  design = Design { settings: [100; 10], weight: 5_000 }
  expect_fit_to_cut(
    design,
    Stock { length_cm: 80, thickness_tenths: 20 },
    each(Paper.small, :large),
  )
}
