// Lays the templates out on sheets of paper, at their true size. Lengths are in millimeters.
import ./model { Model, Stock, Template }

// These are the areas that both the metric and the American paper have, inside a 10 mm margin.
pub table Paper | label: Str      | width: Int | height: Int {
  small         | "A4 or Letter"  | 258        | 188
  large         | "A3 or Tabloid" | 398        | 258
}

pub const heading_height = 16

// A template's number is printed to its left, so even a sliver of keel needs this much height.
const least_row_height = 5
const row_gap = 4

pub fn paper_for(stock: Stock) -> Paper {
  if stock.length <= 24 { :small } else { :large }
}

// `sheet` counts from 1, and `top` is where the template's straight edge lies on it.
pub data Place { sheet: Int, top: Int, height: Int }

// The places are in the order of the templates.
pub fn places(model: Model) -> List<Place> {
  claim result.size == model.templates.size

  heights = model.templates.map(template => row_height(model, template))
  pack(heights, paper_for(model.stock).height)
}

pub fn sheet_count(places: [Place]) -> Int { places.last()?.sheet else 0 }

fn row_height(model: Model, template: Template) -> Size {
  breadth = model.on_model(template.breadth()).ceil().to_int() else panic("a breadth is finite")
  max(breadth, least_row_height) + row_gap
}

fn pack(heights: [Size], paper_height: Int) -> List<Place> {
  claim result.size == heights.size
  claim every index in 0..result.size { result[index].height == heights[index] }

  // No row runs off its sheet, unless it's too high for an empty one.
  claim every place in result {
    place.sheet >= 1
      and place.top >= heading_height
      and (place.top + place.height <= paper_height or place.top == heading_height)
  }

  // The rows stay in order, and no two overlap.
  claim every later in 0..result.size {
    every earlier in 0..later {
      result[earlier].ends_before(result[later].sheet, result[later].top)
    }
  }

  var packed = List<Place>(), sheet = 1, top = heading_height
  for height in heights {
    if top + height > paper_height {
      sheet += 1
      top = heading_height
    }

    packed.push(Place { sheet, top, height })
    top += height
  }

  packed
}

spec fn Place.ends_before(self, sheet: Int, top: Int) -> Bool {
  @sheet < sheet or (@sheet == sheet and @top + @height <= top)
}

test "a row goes on to a new sheet only when it has to" {
  packed = pack([40, 44, 1, 83, 84], 100)
  expect packed.map(place => (place.sheet, place.top))
    == [(1, 16), (1, 56), (2, 16), (2, 17), (3, 16)]
}
