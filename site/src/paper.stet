// The papers that templates are printed on. Lengths are in millimeters.
import ./model { Stock }

// This much of a sheet's left side is kept for the layers' numbers.
pub const number_margin = 14

// These are the areas that both the metric and the American paper have, inside a 10 mm margin. A
// piece that's longer than `longest_mm` is cut into one part for each `usual_mm` of its length.
// workshop.css repeats the widths.
pub table Paper | label: Str      | width: Int | height: Int | longest_mm: Int | usual_mm: Int {
  small         | "A4 or Letter"  | 258        | 188         | 240             | 200
  large         | "A3 or Tabloid" | 398        | 258         | 380             | 340
}

// The paper that's used until one is chosen.
pub fn paper_for(stock: Stock) -> Paper {
  // Up to 38 cm, the whole length of the model fits beside the templates' numbers.
  claim if stock.length_cm <= 38 {
    number_margin + stock.length_cm * 10 < result.width
  } else {
    result is :large
  }

  // Nobody is sent for large paper when the small would do.
  claim if number_margin + stock.length_cm * 10 < Paper.small.width { result is :small }

  if stock.length_cm <= 24 { :small } else { :large }
}
