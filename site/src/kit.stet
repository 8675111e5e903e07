// A model's templates, cut into parts that fit one paper. Lengths are at the boat's own size.
import ./hull { Point }
import ./joints { joints_for }
import ./model { Model }
import ./paper { Paper }

// One piece of a template, and the outlines of its parts from the stern forward. A piece that
// stays whole has one part and no joints.
pub data Piece { joints: List<Int>, outlines: List<List<Point>> }

pub data Layer { pieces: List<Piece> }

// The layers are in the order of the model's templates.
pub type Kit {
  pub readonly model: Model,
  pub readonly paper: Paper,
  pub readonly layers: List<Layer>,
}

pub fn Kit.new(model: Model, paper: Paper) -> Kit {
  var layers = List<Layer>()
  for template in model.templates {
    below = layers.last()?.joints() else []
    pieces = template.pieces.map(piece => {
      joints = joints_for(model, paper, template.number, piece, below)
      Piece { joints, outlines: cut_across(piece, joints) }
    })

    layers.push(Layer { pieces })
  }

  Kit { model, paper, layers }
}

pub fn Kit.has_joints(self) -> Bool { @layers.any(layer => not layer.joints().is_empty()) }

// A whole piece counts as a part.
pub fn Kit.part_count(self) -> Int { @layers.sum(layer => layer.outlines().size) }

pub fn Layer.joints(self) -> List<Int> { @pieces.flat_map(piece => piece.joints) }

pub fn Layer.outlines(self) -> List<List<Point>> { @pieces.flat_map(piece => piece.outlines) }

// The parts on either side of a joint both have the corner where it meets the outline.
fn cut_across(piece: [Point], joints: [Int]) -> List<List<Point>> {
  var outlines = List<List<Point>>(), rest: List<Point> = piece
  for x in joints {
    at = rest.find_where(point => point.x >= x) else panic("a joint is between its piece's ends")
    corner = point_between(rest[at - 1], rest[at], x)
    outlines.push(rest[..at] + [corner])
    rest = [corner] + rest[at..]
  }

  outlines.push(rest)
  outlines
}

// This is on the template's own line, which can be a hair off the hull that it was traced from.
fn point_between(aft: Point, fore: Point, x: Int) -> Point {
  Point { x, y: aft.y + (fore.y - aft.y) * (x - aft.x) / (fore.x - aft.x), z: aft.z }
}
