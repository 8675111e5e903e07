// Finds each piece a place for its layer's number, inside the line that it's cut out along.
// Lengths are at the boat's own size, as a Model's are, unless their names say otherwise.
import ./hull { Hull, Point }
import ./model { Model, Template, widest_point }

pub const tab_length_mm = 10
pub const tab_height_mm = 6

// The size of a number's type, in tenths of a millimeter.
pub type TypeSize = Int where 25 <= it <= 45

const smallest_type: TypeSize = 25
const type_sizes: List<TypeSize> = [45, 40, 35, 30, smallest_type]

// A box for a number, which stands on a piece's straight edge.
pub data Room { from: Int, to: Int, breadth: Int, type_size: TypeSize }

// A tab stands on the other side of that edge, and is snipped off as its piece is glued.
pub data Tab { from: Int, to: Int }

pub type Label = on_piece(Room) | on_tab(Tab)

pub fn label_for(model: Model, number: Int, piece: [Point]) -> Label {
  marks = red_marks(model, number)
  for size in type_sizes {
    if find_room(model, number, piece, size, marks) is some(room) { return :on_piece(room) }
  }

  // A number that fits goes on its piece, even if a mark then has to cross it.
  if find_room(model, number, piece, smallest_type, []) is some(room) { return :on_piece(room) }
  :on_tab(tab_for(model, piece))
}

pub fn has_tab(model: Model, template: Template) -> Bool {
  template.pieces.any(piece => label_for(model, template.number, piece) is :on_tab(_))
}

// A layer is marked amidships, and where each square end of the layer above will stand.
fn red_marks(model: Model, number: Int) -> List<Int> {
  ends = model.templates.get(number)?.square_ends() else []
  [model.hull.length / 2] + ends.map(end => end.x)
}

// This starts near the piece's widest point, and tries farther and farther to either side. A hull
// never widens toward an end, so a box is inside its piece if its corners are.
fn find_room(model: Model, number: Int, piece: [Point], size: TypeSize, marks: [Int]) -> Room? {
  length = model.on_boat(size * (3 * "{number}".size + 2) / 5)
  least_breadth = model.on_boat(size * 6 / 5)
  (first, widest, last) = (piece[0], widest_point(piece), piece[piece.size - 1])
  if widest.y < least_breadth { return none }

  start = (4 * widest.x + 2 * first.x + last.x) / 7 - length / 2
  step = model.on_boat(2)
  for steps in 0..=(last.x - first.x) / step {
    for from in [start - steps * step, start + steps * step] {
      to = from + length
      if from < first.x or to > last.x or marks.any(x => from < x < to) { continue }
      breadth = min(model.hull.half_breadth(from, first.z), model.hull.half_breadth(to, first.z))
      if breadth >= least_breadth { return Room { from, to, breadth, type_size: size } }
    }
  }

  none
}

// A tab is at the middle of its piece. If it's the longer of the two, it starts at the piece's tip
// and juts out toward amidships, which keeps it on the sheet and leaves no sharp notch to cut.
fn tab_for(model: Model, piece: [Point]) -> Tab {
  (first, last) = (piece[0].x, piece[piece.size - 1].x)
  length = model.on_boat(10 * tab_length_mm)
  centered = (first + last - length) / 2
  from = if last < model.hull.length / 2 {
    max(centered, first)
  } else {
    min(centered, last - length)
  }

  Tab { from, to: from + length }
}
