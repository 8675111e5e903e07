// Chooses where to cut across a piece that's too long for its paper. Lengths are at the boat's own
// size, as a Model's are, unless their names say otherwise.
import ./model { Model }
import ./paper { Paper }
import ./piece { Piece }

const shortest_part_mm = 40
const stagger_mm = 20
const bridge_mm = 20
const mark_clearance_mm = 5
const search_step_mm = 1

// Joints lean this far aft in one layer and forward in the next, so that parts lie like bricks.
const lean_mm = 15

// The joints of a piece of layer `number`, from the stern forward. `below` has the layer below's.
pub fn joints_for(
  model: Model,
  paper: Paper,
  number: Int,
  piece: Piece,
  below: [Int],
) -> List<Int> {
  claim divide_well(result, piece, model, paper)
  claim every x in result {
    is_well_placed(x, model, number) and is_clear_of(x, below, model)
  }

  (first, last) = (piece.aft_end().x, piece.fore_end().x)
  shortest = model.scale.from_mm_rounded_up(shortest_part_mm)
  longest = model.scale.from_mm_rounded_down(paper.longest_mm)
  if last - first <= longest { return [] }

  count = model.scale.to_mm_rounded_up(last - first).ceil_div(paper.usual_mm)
  lean = model.scale.from_mm_rounded_up(lean_mm) * if number % 2 == 0 { 1 } else { -1 }
  prove count >= 2 and model.is_at_most(last - first, count * paper.usual_mm)
  prove every length in shortest..=longest { is_fit_part(length, model, paper) }
  var joints = List<Int>()
  for behind in 1..count {
    invariant joints.size == behind - 1
    invariant every at, x in joints { shortest <= x - (joints.get(at - 1) else first) <= longest }
    invariant if behind == count { shortest <= last - joints[joints.size - 1] <= longest }

    (start, ahead) = (joints.last() else first, count - behind)

    // Between these, the part that ends here has a fit length, and so can all those ahead of it.
    from = max(start + shortest, last - ahead * longest)
    to = min(start + longest, last - ahead * shortest)
    wanted = first + (last - first) * behind / count + lean
    joints.push(nearest_sound(model, number, below, wanted, from, to))
  }

  joints
}

// This tries a step at a time, farther and farther to either side of `wanted`.
fn nearest_sound(model: Model, number: Int, below: [Int], wanted: Int, from: Int, to: Int) -> Int {
  claim from <= result <= to
  claim is_well_placed(result, model, number) and is_clear_of(result, below, model)

  step = model.scale.from_mm_rounded_up(search_step_mm)
  for steps in 0..=max(wanted - from, to - wanted) / step {
    for x in [wanted - steps * step, wanted + steps * step] {
      if from <= x <= to and is_sound(model, number, below, x) { return x }
    }
  }

  panic("a joint has more leeway than the marks and the joints below it take up")
}

// The layer above is laid afterward, and keeps its own joints clear of this one. So a neighbor
// that reaches across a joint is unbroken there.
fn is_sound(model: Model, number: Int, below: [Int], x: Int) -> Bool {
  claim if result {
    is_well_placed(x, model, number) and is_clear_of(x, below, model)
  }

  keeps_away(model, x, below, stagger_mm)
    and keeps_away(model, x, model.red_marks(number).places(), mark_clearance_mm)
    and (reaches_across(model, number - 1, x) or reaches_across(model, number + 1, x))
}

fn keeps_away(model: Model, x: Int, others: [Int], mm: Int) -> Bool {
  claim if result {
    every other in others { model.is_at_least((x - other).abs(), mm) }
  }

  least = model.scale.from_mm_rounded_up(mm)
  others.all(other => (x - other).abs() >= least)
}

fn reaches_across(model: Model, number: Int, x: Int) -> Bool {
  claim if result { is_spanned(x, model, number) }

  template = model.template(number) else return false
  reach = model.scale.from_mm_rounded_up(bridge_mm)
  template.pieces.any(piece => piece.spans(x - reach) and piece.spans(x + reach))
}

// A piece that fits its paper has no joints. Any other has the fewest parts that average no more
// than the usual length, and each is from 40 mm to the longest that fits.
pub spec fn divide_well(joints: [Int], piece: Piece, model: Model, paper: Paper) -> Bool {
  (first, last) = (piece.first_x(), piece.last_x())
  if model.is_at_most(last - first, paper.longest_mm) { return joints.is_empty() }
  model.is_at_most(last - first, (joints.size + 1) * paper.usual_mm)
    and not model.is_at_most(last - first, joints.size * paper.usual_mm)
    and every at in 0..=joints.size {
      is_fit_part((joints.get(at) else last) - (joints.get(at - 1) else first), model, paper)
    }
}

spec fn is_fit_part(length: Int, model: Model, paper: Paper) -> Bool {
  model.is_at_least(length, 40) and model.is_at_most(length, paper.longest_mm)
}

// It's 5 mm from its layer's red marks, and a neighboring layer reaches 20 mm to each side of it.
pub spec fn is_well_placed(x: Int, model: Model, number: Int) -> Bool {
  (every mark: Int {
    if model.has_red_mark(number, mark) { model.is_at_least((x - mark).abs(), 5) }
  }) and (is_spanned(x, model, number - 1) or is_spanned(x, model, number + 1))
}

pub spec fn is_clear_of(x: Int, others: [Int], model: Model) -> Bool {
  every other in others { model.is_at_least((x - other).abs(), 20) }
}

pub spec fn is_spanned(x: Int, model: Model, number: Int) -> Bool {
  1 <= number <= model.templates.size
    and any piece in model.templates[number - 1].pieces { bridges(piece, x, model) }
}

pub spec fn bridges(piece: Piece, x: Int, model: Model) -> Bool {
  model.is_at_least(x - piece.first_x(), 20) and model.is_at_least(piece.last_x() - x, 20)
}
