// Lays the templates out on sheets of paper, at their true size. Lengths are in millimeters.
import ./kit { Kit, parts_are_short }
import ./labels { LabeledPart, labeled_parts, tab_height_mm }
import ./model { Model }
import ./paper { Paper, number_margin }

pub const heading_height = 16

// A template's number is printed to its left, so even a sliver of keel needs this much height.
const least_row_height = 5
const row_gap = 4

// Parts of layer `number` that are printed side by side. `start` is the place along the boat, at
// her own size, that's set against the margin.
pub data Row { number: Int, start: Int, parts: List<LabeledPart> }

pub fn rows(kit: Kit) -> List<Row> {
  // Everything to cut is in just one row, from the keel up and from stern to bow.
  claim result.flat_map(row => row.parts) == parts_up_to(kit, kit.layers.size)
  claim every row in result { row.is_sound(kit) }

  var all = List<Row>()
  for number in 1..=kit.layers.size { all.append(rows_of(kit, number)) }

  all
}

// If the model's length fits across the paper, a layer's pieces share a row, and lie as they do on
// the boat. Otherwise each part has a row of its own.
fn rows_of(kit: Kit, number: Int) -> List<Row> {
  require 1 <= number <= kit.layers.size
  claim result.flat_map(row => row.parts) == labeled_parts(kit, number)
  claim every row in result { row.is_sound(kit) }

  parts = labeled_parts(kit, number)
  if kit.model.stock.length_mm() <= kit.paper.longest_mm {
    return [Row { number, start: 0, parts }]
  }

  proof parts_are_short(kit, number)
  prove every labeled in parts { fits_across(labeled, labeled.aftmost(), kit) } by {
    part_fits_across(labeled, kit)
  }

  parts.map(labeled => Row { number, start: labeled.aftmost(), parts: [labeled] })
}

// `sheet` counts from 1, and `top` is where a row begins on it.
pub data RowPlace { sheet: Int, top: Int, height: Int }

// The places are in the order of the rows.
pub fn places(kit: Kit, rows: [Row]) -> List<RowPlace> {
  claim result.size == rows.size

  // A row holds its parts and any tabs, and has 3 mm to spare for the scissors.
  claim every index, row in rows {
    fits_within(row, kit.model, result[index].height - row.headroom() - 3)
  }

  claim stay_on_paper(result, kit.paper.height)
  claim are_in_order(result)

  // A row that's no broader than the hull's beam is never too high for its sheet.
  claim every index, row in rows {
    if row.breadth() <= kit.model.hull.half_beam() {
      result[index].top + result[index].height <= kit.paper.height
    }
  }

  // Each row is on one of the sheets that the page draws, and no sheet between two rows is blank.
  claim every place in result { 1 <= place.sheet <= sheet_count(result) }
  claim every index in 1..result.size { result[index].sheet <= result[index - 1].sheet + 1 }

  pack(rows.map(row => row_height(kit.model, row)), kit.paper.height)
}

pub fn sheet_count(places: [RowPlace]) -> Int { places.last()?.sheet else 0 }

// How far down a row its straight edges lie. Its tabs stand above them.
pub fn Row.headroom(self) -> Size {
  claim every labeled in @parts {
    if labeled.place is :on_tab(_) { result >= tab_height_mm }
  }

  if @parts.any(labeled => labeled.has_tab()) { tab_height_mm } else { 0 }
}

fn Row.breadth(self) -> Int {
  claim every labeled in @parts {
    every point in labeled.part.side { point.y <= result }
  }

  @parts.map(labeled => labeled.part.widest_point().y).max() else panic("a row has a part")
}

fn row_height(model: Model, row: Row) -> Size {
  claim fits_within(row, model, result - row.headroom() - 3)
  claim if row.breadth() <= model.hull.half_beam() { heading_height + result <= Paper.small.height }

  breadth_mm = model.scale.to_mm_rounded_up(row.breadth())
  row.headroom() + max(breadth_mm, least_row_height) + row_gap
}

fn pack(heights: [Size], paper_height: Int) -> List<RowPlace> {
  claim result.size == heights.size
  claim every index in 0..result.size { result[index].height == heights[index] }
  claim stay_on_paper(result, paper_height)
  claim are_in_order(result)
  claim every index in 1..result.size { result[index].sheet <= result[index - 1].sheet + 1 }

  var packed = List<RowPlace>(), sheet = 1, top = heading_height
  for height in heights {
    if top + height > paper_height {
      sheet += 1
      top = heading_height
    }

    packed.push(RowPlace { sheet, top, height })
    top += height
  }

  packed
}

spec fn parts_up_to(kit: Kit, number: Int) -> [LabeledPart] {
  if number < 1 or number > kit.layers.size { return [] }
  parts_up_to(kit, number - 1) + labeled_parts(kit, number)
}

// A row's parts belong to the layer that it names, and fit across the sheet.
spec fn Row.is_sound(self, kit: Kit) -> Bool {
  1 <= @number <= kit.layers.size and every labeled in @parts {
    labeled_parts(kit, @number).has(labeled) and fits_across(labeled, @start, kit)
  }
}

proof fn part_fits_across(labeled: LabeledPart, kit: Kit) {
  require labeled.place.suits(labeled.label, labeled.part, kit.model)
  claim if kit.model.stock.length_cm * 10 <= kit.paper.longest_mm { fits_across(labeled, 0, kit) }
  claim if kit.is_short(labeled.part) { fits_across(labeled, labeled.aftmost(), kit) }
}

// If a part lies along the hull, its ends and its tab are between the margin and the sheet's edge.
spec fn fits_across(labeled: LabeledPart, start: Int, kit: Kit) -> Bool {
  (first, last) = (labeled.part.first_x(), labeled.part.last_x())
  if not (0 <= first <= last <= kit.model.hull.length) { return true }
  is_across(first, last, start, kit)
    and (if labeled.place is :on_tab(tab) { is_across(tab.from, tab.to, start, kit) })
}

spec fn is_across(from: Int, to: Int, start: Int, kit: Kit) -> Bool {
  start <= from and kit.model.is_at_most(to - start, kit.paper.width - number_margin - 1)
}

// The model is `stock.length_cm * 10` millimeters long, and this scales each breadth to match.
spec fn fits_within(row: Row, model: Model, height: Int) -> Bool {
  every labeled in row.parts {
    every point in labeled.part.side {
      point.y * model.stock.length_cm * 10 <= height * model.hull.length
    }
  }
}

// No row covers the heading, or runs off its sheet unless it's too high for an empty one.
spec fn stay_on_paper(places: [RowPlace], paper_height: Int) -> Bool {
  every place in places {
    place.sheet >= 1
      and place.top >= heading_height
      and (place.top + place.height <= paper_height or place.top == heading_height)
  }
}

// Each row ends before the next begins, so no two overlap.
spec fn are_in_order(places: [RowPlace]) -> Bool {
  every later in 0..places.size {
    every earlier in 0..later {
      places[earlier].ends_before(places[later].sheet, places[later].top)
    }
  }
}

spec fn RowPlace.ends_before(self, sheet: Int, top: Int) -> Bool {
  @sheet < sheet or (@sheet == sheet and @top + @height <= top)
}

test "a row goes on to a new sheet only when it has to" {
  packed = pack([40, 44, 1, 83, 84], 100)
  expect packed.map(place => (place.sheet, place.top))
    == [(1, 16), (1, 56), (2, 16), (2, 17), (3, 16)]
}
