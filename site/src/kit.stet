// A model's templates, cut into parts that fit one paper. Lengths are at the boat's own size.
import ./cutting { butted, cut_across, meet, meet_at }
import ./joints { bridges, divide_well, is_clear_of, is_spanned, is_well_placed, joints_for }
import ./model { Model, Template }
import ./paper { Paper }
import ./piece { Part, Piece }

// A piece's joints and parts, from the stern forward. One that stays whole has just one part.
pub data CutPiece { joints: List<Int>, parts: List<Part> }

// A layer has its template's number, which counts from 1 at the keel.
pub data Layer { number: Int, pieces: List<CutPiece> }

// The layers are in the order of the model's templates.
pub type Kit {
  pub readonly model: Model,
  pub readonly paper: Paper,
  pub readonly layers: List<Layer>,
}
  claim @layers.size == @model.templates.size
  claim every index, layer in @layers { layer.number == index + 1 }
  // Each piece of each template is cut at its joints and nowhere else, into parts of a fit length.
  claim every index, layer in @layers {
    layer.is_cut_from(@model.templates[index].pieces, @model, @paper)
  }
  claim every layer in @layers { layer.has_well_placed_joints(@model) }
  // No joint is within 20 mm of one in the layer below, and so none is of one in the layer above.
  claim every index in 1..@layers.size {
    @layers[index].is_staggered_from(@layers[index - 1].spec_joints(), @model)
  }

pub fn Kit.new(model: Model, paper: Paper) -> Kit {
  claim identical(result.model, model) and result.paper == paper

  var layers = List<Layer>()
  for template in model.templates {
    layers.push(cut_layer(model, paper, template, layers.last()?.joints() else []))
  }

  Kit { model, paper, layers }
}

fn cut_layer(model: Model, paper: Paper, template: Template, below: [Int]) -> Layer {
  claim result.number == template.number
  claim result.is_cut_from(template.pieces, model, paper)
  claim result.has_well_placed_joints(model)
  claim result.is_staggered_from(below, model)

  pieces = template.pieces.map(piece => {
    joints = joints_for(model, paper, template.number, piece, below)
    CutPiece { joints, parts: cut_across(piece, joints) }
  })

  Layer { number: template.number, pieces }
}

pub fn Kit.layer(self, number: Int) -> read Layer {
  require 1 <= number <= @layers.size
  claim result.number == number

  @layers[number - 1]
}

pub fn Kit.has_joints(self) -> Bool { @layers.any(layer => not layer.joints().is_empty()) }

// A whole piece counts as a part.
pub fn Kit.part_count(self) -> Int { @layers.sum(layer => layer.parts().size) }

pub fn Layer.joints(self) -> List<Int> {
  claim result == @spec_joints()

  @pieces.flat_map(piece => piece.joints)
}

pub fn Layer.parts(self) -> List<Part> { @pieces.flat_map(piece => piece.parts) }

spec fn Layer.is_cut_from(self, wholes: [Piece], model: Model, paper: Paper) -> Bool {
  @pieces.size == wholes.size and every at, piece in @pieces {
    butted(piece.parts) == wholes[at].side
      and meet_at(piece.parts, piece.joints, wholes[at])
      and divide_well(piece.joints, wholes[at], model, paper)
  }
}

// This is `joints` for claims, which can't count on that to return, since it builds a list.
spec fn Layer.spec_joints(self) -> [Int] { @pieces.flat_map(piece => piece.joints) }

spec fn Layer.has_well_placed_joints(self, model: Model) -> Bool {
  every x in @spec_joints() { is_well_placed(x, model, @number) }
}

spec fn Layer.is_staggered_from(self, below: [Int], model: Model) -> Bool {
  every x in @spec_joints() { is_clear_of(x, below, model) }
}

// The pieces of a layer's template, before they're cut.
spec fn Kit.wholes(self, number: Int) -> [Piece] {
  require 1 <= number <= @layers.size

  @model.templates[number - 1].pieces
}

// Three things follow from a Kit's claims. Each is proved for a layer, by a lemma about one piece.

// 1. She has no weak seam.

// One of this layer's parts reaches 20 mm to each side of `x`.
spec fn Kit.has_bridge(self, number: Int, x: Int) -> Bool {
  1 <= number <= @layers.size and any piece in @layer(number).pieces {
    any part in piece.parts { bridges(part, x, @model) }
  }
}

// One unbroken part, just above or below, reaches 20 mm each side of a joint.
pub proof fn every_joint_is_bridged(kit: Kit, number: Int, x: Int) {
  require 1 <= number <= kit.layers.size and kit.layer(number).spec_joints().has(x)
  claim kit.has_bridge(number - 1, x) or kit.has_bridge(number + 1, x)

  prove kit.layer(number).has_well_placed_joints(kit.model)

  if is_spanned(x, kit.model, number - 1) {
    // The layer below reaches across the joint, and its own joints are 20 mm away.
    layer_bridges(kit, number - 1, x)
  } else {
    prove kit.layer(number + 1).is_staggered_from(kit.layer(number).spec_joints(), kit.model)
    layer_bridges(kit, number + 1, x)
  }
}

proof fn layer_bridges(kit: Kit, number: Int, x: Int) {
  require is_spanned(x, kit.model, number)
  require is_clear_of(x, kit.layer(number).spec_joints(), kit.model)
  claim kit.has_bridge(number, x)

  wholes = kit.wholes(number)
  at = wholes.find_where(whole => bridges(whole, x, kit.model)) else return
  piece_bridges(kit.layer(number).pieces[at], wholes[at], x, kit.model)
}

// If a piece reaches across `x` and has no joint near it, the part where `x` falls does too.
proof fn piece_bridges(piece: CutPiece, whole: Piece, x: Int, model: Model) {
  require meet_at(piece.parts, piece.joints, whole)
  require bridges(whole, x, model) and is_clear_of(x, piece.joints, model)
  claim any part in piece.parts { bridges(part, x, model) }

  at = piece.joints.find_where(joint => joint > x) else piece.joints.size
  part = piece.parts[at]
  prove if at > 0 {
    meet(piece.parts[at - 1].side, part.side, piece.joints[at - 1], whole)
  }
}

// 2. Parts meet.

// The part at `at` ends at the very corner where the next one starts.
pub spec fn meets_next(parts: [Part], at: Int) -> Bool {
  0 <= at < parts.size - 1 and parts[at].side.last() == parts[at + 1].side.first()
}

// Each of a layer's parts meets the next, unless it ends a separate stern piece.
pub proof fn parts_meet(kit: Kit, number: Int) {
  require 1 <= number <= kit.layers.size

  spec layer = kit.layer(number)
  claim every at in 0..layer.parts().size - 1 {
    meets_next(layer.parts(), at)
      or (layer.pieces.size == 2 and at == layer.pieces[0].parts.size - 1)
  }

  wholes = kit.wholes(number)
  prove layer.is_cut_from(wholes, kit.model, kit.paper)
  prove every nth, piece in layer.pieces {
    every at in 0..piece.parts.size - 1 { meets_next(piece.parts, at) }
  } by {
    piece_parts_meet(piece, wholes[nth])
  }

  if layer.pieces.size == 2 {
    prove layer.parts() == layer.pieces[0].parts + layer.pieces[1].parts
  }
}

proof fn piece_parts_meet(piece: CutPiece, whole: Piece) {
  require meet_at(piece.parts, piece.joints, whole)
  claim every at in 0..piece.parts.size - 1 { meets_next(piece.parts, at) }
}

// 3. No part is longer than its paper allows.

pub spec fn Kit.is_short(self, part: Part) -> Bool {
  @model.is_at_most(part.last_x() - part.first_x(), @paper.longest_mm)
}

pub proof fn parts_are_short(kit: Kit, number: Int) {
  require 1 <= number <= kit.layers.size
  claim every part in kit.layer(number).parts() { kit.is_short(part) }

  wholes = kit.wholes(number)
  prove kit.layer(number).is_cut_from(wholes, kit.model, kit.paper)
  prove every at, piece in kit.layer(number).pieces {
    every part in piece.parts { kit.is_short(part) }
  } by {
    piece_has_short_parts(kit, piece, wholes[at])
  }
}

proof fn piece_has_short_parts(kit: Kit, piece: CutPiece, whole: Piece) {
  require meet_at(piece.parts, piece.joints, whole)
  require divide_well(piece.joints, whole, kit.model, kit.paper)
  claim every part in piece.parts { kit.is_short(part) }
}
