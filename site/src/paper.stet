// The papers that templates are printed on. Lengths are in millimeters.

// These are the areas that both the metric and the American paper have, inside a 10 mm margin. A
// piece that's longer than `longest_part` is cut into one part for each `usual_part` of its length.
pub table Paper | label: Str      | width: Int | height: Int | longest_part: Int | usual_part: Int {
  small         | "A4 or Letter"  | 258        | 188         | 240               | 200
  large         | "A3 or Tabloid" | 398        | 258         | 380               | 340
}
