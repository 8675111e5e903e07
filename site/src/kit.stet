// A model's templates, cut into parts that fit one paper. Lengths are at the boat's own size.
import ./hull { Point }
import ./joints { bridges, divide_well, is_clear_of, is_spanned, is_well_placed, joints_for }
import ./model { Model, Template }
import ./paper { Paper }

// One piece of a template, and the outlines of its parts from the stern forward. A piece that
// stays whole has one part and no joints.
pub data Piece { joints: List<Int>, outlines: List<List<Point>> }

pub data Layer { pieces: List<Piece> }

// The layers are in the order of the model's templates.
pub type Kit {
  pub readonly model: Model,
  pub readonly paper: Paper,
  pub readonly layers: List<Layer>,
}
  // Each piece of each template is cut at its joints and nowhere else, into parts of a fit length.
  claim @layers.size == @model.templates.size
  claim every index, layer in @layers {
    layer.is_cut_from(@model.templates[index].pieces, @model, @paper)
  }
  claim every index, layer in @layers { layer.has_well_placed_joints(@model, index + 1) }
  // No joint is within 20 mm of one in the layer below, and so none is of one in the layer above.
  claim every index in 1..@layers.size {
    @layers[index].is_staggered_from(@layers[index - 1].seams(), @model)
  }

pub fn Kit.new(model: Model, paper: Paper) -> Kit {
  claim identical(result.model, model) and result.paper == paper

  var layers = List<Layer>()
  for template in model.templates {
    layers.push(cut_layer(model, paper, template, layers.last()?.joints() else []))
  }

  Kit { model, paper, layers }
}

fn cut_layer(model: Model, paper: Paper, template: Template, below: [Int]) -> Layer {
  claim result.is_cut_from(template.pieces, model, paper)
  claim result.has_well_placed_joints(model, template.number)
  claim result.is_staggered_from(below, model)

  pieces = template.pieces.map(piece => {
    joints = joints_for(model, paper, template.number, piece, below)
    Piece { joints, outlines: cut_across(piece, joints) }
  })

  Layer { pieces }
}

pub fn Kit.has_joints(self) -> Bool { @layers.any(layer => not layer.joints().is_empty()) }

// A whole piece counts as a part.
pub fn Kit.part_count(self) -> Int { @layers.sum(layer => layer.outlines().size) }

pub fn Layer.joints(self) -> List<Int> {
  claim result == @seams()

  @pieces.flat_map(piece => piece.joints)
}

pub fn Layer.outlines(self) -> List<List<Point>> { @pieces.flat_map(piece => piece.outlines) }

// The parts on either side of a joint both have the corner where it meets the outline.
fn cut_across(piece: [Point], joints: [Int]) -> List<List<Point>> {
  require not piece.is_empty()
  proved require every at, x in joints { x > (joints.get(at - 1) else piece[0].x) }
  claim butted(result) == piece
  claim meet_at(result, joints, piece)

  var outlines = List<List<Point>>(), rest: List<Point> = piece
  for done, x in joints {
    invariant outlines.size == done and rest.size > 0 and rest.last() == piece.last()
    invariant if done == 0 { rest == piece } else { outlines[0].first() == piece.first() }
    invariant if done > 0 { joined(butted(outlines), rest) == piece }
    invariant if done > 0 { meet(outlines[done - 1], rest, joints[done - 1], piece) }
    invariant every k in 0..done - 1 { meet(outlines[k], outlines[k + 1], joints[k], piece) }

    at = first_from(rest, x)
    corner = corner_at(piece, x)
    outlines.push(rest[..at] + [corner])
    rest = [corner] + rest[at..]
  }

  outlines.push(rest)
  outlines
}

fn first_from(outline: [Point], x: Int) -> Int {
  outline.find_where(point => point.x >= x) else panic("a joint is between its piece's ends")
}

// This is on the template's own line, which can be a hair off the hull that it was traced from.
fn corner_at(piece: [Point], x: Int) -> Point {
  claim result.x == x and is_on_line(result, piece)

  at = first_from(piece, x)
  (aft, fore) = (piece[at - 1], piece[at])
  Point { x, y: aft.y + (fore.y - aft.y) * (x - aft.x) / (fore.x - aft.x), z: aft.z }
}

spec fn Layer.is_cut_from(self, wholes: [List<Point>], model: Model, paper: Paper) -> Bool {
  @pieces.size == wholes.size and every at, piece in @pieces {
    butted(piece.outlines) == wholes[at]
      and meet_at(piece.outlines, piece.joints, wholes[at])
      and divide_well(piece.joints, wholes[at], model, paper)
  }
}

// A proof can't count on `joints` to return, since it builds a list.
spec fn Layer.seams(self) -> [Int] { @pieces.flat_map(piece => piece.joints) }

spec fn Layer.has_well_placed_joints(self, model: Model, number: Int) -> Bool {
  every x in @seams() { is_well_placed(x, model, number) }
}

spec fn Layer.is_staggered_from(self, below: [Int], model: Model) -> Bool {
  every x in @seams() { is_clear_of(x, below, model) }
}

// The outline that parts make end to end, without the corners where they meet.
spec fn butted(parts: [List<Point>]) -> [Point] {
  last = parts.last() else return []
  if parts.size == 1 { last } else { joined(butted(parts[..parts.size - 1]), last) }
}

spec fn joined(aft: [Point], fore: [Point]) -> [Point] {
  if aft.is_empty() or fore.is_empty() { [] } else { aft[..aft.size - 1] + fore[1..] }
}

// The parts run from one end of the piece to the other, and each meets the next at a joint.
spec fn meet_at(parts: [List<Point>], joints: [Int], piece: [Point]) -> Bool {
  parts.size == joints.size + 1
    and (every part in parts { part.size > 0 })
    and parts[0].first() == piece.first()
    and parts[joints.size].last() == piece.last()
    and every at, x in joints { meet(parts[at], parts[at + 1], x, piece) }
}

// Two parts share a corner at `x`. It's on the piece's own line, so it doesn't change the shape.
spec fn meet(aft: [Point], fore: [Point], x: Int, piece: [Point]) -> Bool {
  aft.size >= 2
    and fore.size >= 2
    and aft[aft.size - 1] == fore[0]
    and aft[aft.size - 2].x < x <= fore[1].x
    and fore[0].x == x
    and is_on_line(fore[0], piece)
}

// It's within a micrometer of the straight line from one of the piece's points to the next.
spec fn is_on_line(point: Point, piece: [Point]) -> Bool {
  any at in 1..piece.size { is_between(point, piece[at - 1], piece[at]) }
}

spec fn is_between(point: Point, aft: Point, fore: Point) -> Bool {
  (run, rise) = (fore.x - aft.x, fore.y - aft.y)
  aft.x < point.x <= fore.x
    and point.z == aft.z
    and ((point.y - aft.y) * run - (point.x - aft.x) * rise).abs() < run
}

// She has no weak seam: one unbroken part, just above or below, reaches 20 mm each side of a joint.
pub proof fn every_joint_is_bridged(kit: Kit, index: Int, x: Int) {
  require 0 <= index < kit.layers.size and kit.layers[index].seams().has(x)
  claim kit.has_bridge(index - 1, x) or kit.has_bridge(index + 1, x)

  prove kit.layers[index].has_well_placed_joints(kit.model, index + 1)

  if is_spanned(x, kit.model, index) {
    // The layer below reaches across the joint, and its own joints are 20 mm away.
    layer_bridges(kit, index - 1, x)
  } else {
    prove kit.layers[index + 1].is_staggered_from(kit.layers[index].seams(), kit.model)
    layer_bridges(kit, index + 1, x)
  }
}

proof fn layer_bridges(kit: Kit, index: Int, x: Int) {
  require is_spanned(x, kit.model, index + 1)
  require is_clear_of(x, kit.layers[index].seams(), kit.model)
  claim kit.has_bridge(index, x)

  wholes = kit.model.templates[index].pieces
  at = wholes.find_where(whole => bridges(whole, x, kit.model)) else return
  piece_bridges(kit.layers[index].pieces[at], wholes[at], x, kit.model)
}

// If a piece reaches across `x` and has no joint near it, the part where `x` falls does too.
proof fn piece_bridges(piece: Piece, whole: [Point], x: Int, model: Model) {
  require meet_at(piece.outlines, piece.joints, whole)
  require bridges(whole, x, model) and is_clear_of(x, piece.joints, model)
  claim any part in piece.outlines { bridges(part, x, model) }

  at = piece.joints.find_where(joint => joint > x) else piece.joints.size
  part = piece.outlines[at]
  prove if at > 0 {
    meet(piece.outlines[at - 1], part, piece.joints[at - 1], whole)
  }
}

// Each of a layer's parts meets the next, unless it ends a separate stern piece.
pub proof fn parts_meet(kit: Kit, index: Int) {
  require 0 <= index < kit.layers.size

  spec layer = kit.layers[index]
  claim every at in 0..layer.outlines().size - 1 {
    meets_next(layer.outlines(), at)
      or (layer.pieces.size == 2 and at == layer.pieces[0].outlines.size - 1)
  }

  wholes = kit.model.templates[index].pieces
  prove layer.is_cut_from(wholes, kit.model, kit.paper)
  prove every nth, piece in layer.pieces {
    every at in 0..piece.outlines.size - 1 { meets_next(piece.outlines, at) }
  } by {
    piece_parts_meet(piece, wholes[nth])
  }

  if layer.pieces.size == 2 {
    prove layer.outlines() == layer.pieces[0].outlines + layer.pieces[1].outlines
  }
}

proof fn piece_parts_meet(piece: Piece, whole: [Point]) {
  require meet_at(piece.outlines, piece.joints, whole)
  claim every at in 0..piece.outlines.size - 1 { meets_next(piece.outlines, at) }
}

// The part at `at` ends at the very corner where the next one starts.
pub spec fn meets_next(parts: [List<Point>], at: Int) -> Bool {
  0 <= at < parts.size - 1 and parts[at].size > 0 and parts[at].last() == parts[at + 1].first()
}

// No part is longer than its paper allows.
pub proof fn parts_are_short(kit: Kit, index: Int) {
  require 0 <= index < kit.layers.size
  claim every outline in kit.layers[index].outlines() { kit.is_short(outline) }

  wholes = kit.model.templates[index].pieces
  prove kit.layers[index].is_cut_from(wholes, kit.model, kit.paper)
  prove every at, piece in kit.layers[index].pieces {
    every outline in piece.outlines { kit.is_short(outline) }
  } by {
    piece_has_short_parts(kit, piece, wholes[at])
  }
}

proof fn piece_has_short_parts(kit: Kit, piece: Piece, whole: [Point]) {
  require meet_at(piece.outlines, piece.joints, whole)
  require divide_well(piece.joints, whole, kit.model, kit.paper)
  claim every outline in piece.outlines { kit.is_short(outline) }
}

pub spec fn Kit.is_short(self, outline: [Point]) -> Bool {
  outline.size > 0
    and @model.is_at_most(outline[outline.size - 1].x - outline[0].x, @paper.longest_mm)
}

spec fn Kit.has_bridge(self, index: Int, x: Int) -> Bool {
  0 <= index < @layers.size and any piece in @layers[index].pieces {
    any part in piece.outlines { bridges(part, x, @model) }
  }
}
