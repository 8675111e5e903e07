// Chooses where to cut across a piece that's too long for its paper. Lengths are at the boat's own
// size, as a Model's are, unless their names say otherwise.
import ./hull { Point }
import ./model { Model }
import ./paper { Paper }

const shortest_part_mm = 40
const stagger_mm = 20
const bridge_mm = 20
const mark_clearance_mm = 5

// Joints lean this far aft in one layer and forward in the next, so that parts lie like bricks.
const lean_mm = 15

// The joints of a piece of layer `number`, from the stern forward. `below` has the layer below's.
pub fn joints_for(
  model: Model,
  paper: Paper,
  number: Int,
  piece: [Point],
  below: [Int],
) -> List<Int> {
  (first, last) = (piece[0].x, piece[piece.size - 1].x)
  shortest = model.on_boat(10 * shortest_part_mm)
  longest = paper.longest_part * model.hull.length / (model.stock.length * 10)
  if last - first <= longest { return [] }

  count = ((last - first) * model.stock.length * 10).ceil_div(paper.usual_part * model.hull.length)
  lean = model.on_boat(10 * lean_mm) * if number % 2 == 0 { 1 } else { -1 }
  var joints = List<Int>()
  for behind in 1..count {
    (start, ahead) = (joints.last() else first, count - behind)

    // Between these, the part that ends here has a fit length, and so can all those ahead of it.
    from = max(start + shortest, last - ahead * longest)
    to = min(start + longest, last - ahead * shortest)
    wanted = first + (last - first) * behind / count + lean
    joints.push(nearest_sound(model, number, below, wanted, from, to))
  }

  joints
}

// This tries each millimeter, farther and farther to either side of `wanted`.
fn nearest_sound(model: Model, number: Int, below: [Int], wanted: Int, from: Int, to: Int) -> Int {
  step = model.on_boat(10)
  for steps in 0..=max(wanted - from, to - wanted) / step {
    for x in [wanted - steps * step, wanted + steps * step] {
      if from <= x <= to and is_sound(model, number, below, x) { return x }
    }
  }

  panic("a joint has more leeway than the marks and the joints below it take up")
}

// The layer above is laid afterward, and keeps its own joints clear of this one. So a neighbor
// that reaches across a joint is unbroken there.
fn is_sound(model: Model, number: Int, below: [Int], x: Int) -> Bool {
  below.all(joint => (x - joint).abs() >= model.on_boat(10 * stagger_mm))
    and model.red_marks(number)
      .all(mark => (x - mark).abs() >= model.on_boat(10 * mark_clearance_mm))
    and (reaches_across(model, number - 1, x) or reaches_across(model, number + 1, x))
}

fn reaches_across(model: Model, number: Int, x: Int) -> Bool {
  template = model.templates.get(number - 1) else return false
  reach = model.on_boat(10 * bridge_mm)
  template.pieces.any(piece => piece[0].x <= x - reach and x + reach <= piece[piece.size - 1].x)
}
