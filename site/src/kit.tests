import ./design { Design, Dial }
import ./fleet
import ./hull { Hull }
import ./model { Stock }
import ./test_helpers/designs { extreme_designs }

// These measure in millimeters on the model.
fn length_of(kit: Kit, piece: Piece) -> F64 {
  kit.model.scale.to_mm(piece.side[piece.side.size - 1].x - piece.side[0].x)
}

fn area_of(kit: Kit, piece: Piece) -> F64 {
  var area = 0.0
  for at in 1..piece.side.size {
    (aft, fore) = (piece.side[at - 1], piece.side[at])
    area += kit.model.scale.to_mm(fore.x - aft.x) * kit.model.scale.to_mm(aft.y + fore.y) / 2.0
  }

  area
}

fn layer_length(kit: Kit, number: Int) -> F64 {
  length_of(kit, kit.model.templates[number - 1].pieces[0]).round_to(2)
}

fn part_counts(kit: Kit) -> List<Int> { kit.layers.map(layer => layer.parts().size) }

test "on small paper, the 30 cm cutter's layer of 236.0 mm is whole, and that of 240.3 mm is cut" {
  model = Model(Hull(fleet.design_of(:cutter)), Stock { length_cm: 30, thickness_tenths: 30 })
  kit = Kit(model, :small)
  expect layer_length(kit, 8) == 236.03 and layer_length(kit, 9) == 240.33
  expect part_counts(kit) == List.filled(8, 1) + List.filled(12, 2) + List.filled(3, 1)
  expect kit.layer(20).joints().is_empty()
  expect Kit(model, :large).layers.all(layer => layer.joints().is_empty())
}

test "the 80 cm yacht has 74 parts on small paper, and 48 on large" {
  model = Model(Hull(fleet.design_of(:yacht)), Stock { length_cm: 80, thickness_tenths: 60 })
  (small, large) = (Kit(model, :small), Kit(model, :large))
  expect model.templates.size == 26 and model.stack_length_mm() == 794
  expect small.part_count() == 74 and large.part_count() == 48
  for (kit, number, length, parts) in [
    (small, 23, 767.58, 4),
    (large, 7, 378.52, 1),
    (large, 18, 667.34, 2),
    (large, 19, 695.37, 3),
  ] {
    expect layer_length(kit, number) == length and part_counts(kit)[number - 1] == parts
  }
}

test "the 60 cm cutter's layer 30 has a whole stern piece, and a bow piece in two parts" {
  kit = Kit(
    Model(Hull(fleet.design_of(:cutter)), Stock { length_cm: 60, thickness_tenths: 40 }),
    :small,
  )
  expect kit.model.templates[29].pieces.map(piece => length_of(kit, piece).round_to(2))
    == [35.51, 259.9]
  expect kit.layer(30).pieces.map(piece => piece.parts.size) == [1, 2]
}

fn expect_parts_make(kit: Kit, parts: [Part], whole: Piece) {
  (longest, usual) = if kit.paper is :small { (240.0, 200.0) } else { (380.0, 340.0) }
  if length_of(kit, whole) <= longest {
    expect parts.size == 1 and parts[0] == whole
    return
  }

  expect F64(parts.size) == (length_of(kit, whole) / usual).ceil()
  expect parts.all(part => 40.0 <= length_of(kit, part) <= longest)
  var butted = copy parts[0].side
  for part in parts[1..] {
    corner = butted.pop()
    expect corner == part.side[0]
    butted.extend(part.side[1..])
  }

  expect butted == whole.side
  expect parts.sum(part => area_of(kit, part)).is_near(area_of(kit, whole), 0.01)
}

// Joints are taken from the parts themselves, since those are what's cut.
fn joints_of(layer: Layer) -> List<Int> {
  layer.pieces.flat_map(piece => piece.parts[1..].map(part => part.side[0].x))
}

fn expect_strong_seam(kit: Kit, index: Int, x: Int) {
  model = kit.model
  neighbors = [index - 1, index + 1].filter(at => 0 <= at < kit.layers.size)
  for at in neighbors {
    expect joints_of(kit.layers[at]).all(other => model.scale.to_mm(other - x).abs() >= 20.0)
  }

  expect neighbors
    .flat_map(at => kit.layers[at].parts())
    .any(
      part => model.scale.to_mm(min(x - part.side[0].x, part.side[part.side.size - 1].x - x))
        >= 20.0
    )

  ends = model.templates.get(index + 1)?.square_ends() else []
  expect model.scale.to_mm(model.hull.length / 2 - x).abs() >= 5.0
  expect ends.all(end => model.scale.to_mm(end.x - x).abs() >= 5.0)
}

fn expect_sound(model: Model) {
  for paper in Paper.all {
    kit = Kit(model, paper)
    expect kit.layers.map(layer => layer.pieces.size)
      == model.templates.map(template => template.pieces.size)
    for index, layer in kit.layers {
      for at, piece in layer.pieces {
        expect_parts_make(kit, piece.parts, model.templates[index].pieces[at])
      }

      for x in joints_of(layer) { expect_strong_seam(kit, index, x) }
    }
  }
}

test "any model's parts make its templates, with no weak seam" (design: Design, stock: Stock) {
  expect_sound(Model(Hull(design), stock))
}

test "at 80 cm, each extreme boat's parts make her templates, with no weak seam" {
  set_time_limit(120s)

  // The boat's length makes no difference to a model, so that slider chooses the cardboard.
  for design in extreme_designs() {
    thickness = if design.setting(:length) == 0 { 20 } else { 60 }
    expect_sound(Model(Hull(design), Stock { length_cm: 80, thickness_tenths: thickness }))
  }
}

test "at every length, the four boats' parts make their templates, with no weak seam" {
  set_time_limit(120s)
  for boat in fleet.Boat.all {
    for length in 15..=80 {
      expect_sound(Model(Hull(fleet.design_of(boat)), Stock { length_cm: length }))
    }
  }
}

test "the model that left a joint the fewest places, of 240,000 random ones, has no weak seam" {
  design = Design { settings: [69, 21, 18, 26, 1, 18, 98, 80, 0, 86], weight: 5_000 }
  expect_sound(Model(Hull(design), Stock { length_cm: 80, thickness_tenths: 60 }))
}
