// The flat shapes that a model is built of. Lengths are at the boat's own size.
import ./hull { Point }

// A template is one piece, or two above the dip in the deck. A piece has a straight edge, on the
// boat's center plane, and a curved side, whose points run from aft forward.
pub data Piece { side: List<Point> } where side.size > 0

// A part is one thing to cut out. That's a whole piece, or a stretch of one that ends at a joint,
// so it's measured in just the same ways.
pub type Part = Piece

pub fn Piece.aft_end(self) -> Point { @side[0] }

pub fn Piece.fore_end(self) -> Point { @side[@side.size - 1] }

pub fn Piece.spans(self, x: Int) -> Bool { @aft_end().x <= x <= @fore_end().x }

pub fn Piece.widest_point(self) -> Point {
  @side.max_by(point => point.y) else panic("a piece has points")
}

// The line that goes round it, from one end of its straight edge to the other.
pub fn Piece.border(self) -> List<Point> {
  [Point { ..@aft_end(), y: 0 }] + @side + [Point { ..@fore_end(), y: 0 }]
}

// Claims find the ends along the boat by these two, so that they share no slip with the code.
pub spec fn Piece.first_x(self) -> Int { @side[0].x }

pub spec fn Piece.last_x(self) -> Int { @side[@side.size - 1].x }
