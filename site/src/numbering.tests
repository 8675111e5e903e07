import ./design { Design, Dial }
import ./fleet
import ./model { Stock }

// This measures in millimeters on the model.
fn expect_sound_tabs(model: Model) {
  for template in model.templates {
    var reaches = List<(F64, F64)>()
    for piece in template.pieces {
      (first, last) = (model.on_model(piece[0].x), model.on_model(piece[piece.size - 1].x))
      breadth = model.on_model(widest_point(piece).y)
      :on_tab(tab) = label_for(model, template.number, piece) else {
        expect breadth >= 2.5
        reaches.push((first, last))
        continue
      }

      (from, to) = (model.on_model(tab.from), model.on_model(tab.to))
      expect last - first < 10.0 or breadth < 10.0
      expect to - from >= 8.0 and min(to, last) - max(from, first) >= 0.5
      expect 0 <= tab.from and tab.to <= model.hull.length
      reaches.push((min(from, first), max(to, last)))
    }

    if reaches is [stern, bow] and has_tab(model, template) { expect stern.1 + 3.0 <= bow.0 }
  }
}

test "slivers have tabs and large pieces don't, and each tab is joined to its piece alone" (
  design: Design,
  stock: Stock,
) {
  expect_sound_tabs(Model(Hull(design), stock))
}

test "so it is with every slider at either of its ends" {
  set_time_limit(120s)

  // The boat's length makes no difference to a model, so that slider chooses the materials.
  for ends in 0..1 << Dial.all.size {
    var design = fleet.design_of(:cutter)
    for index, dial in Dial.all { design.set(dial, ((ends >> index) & 1) * 100) }
    thickness = if design.setting(:length) == 0 { 10 } else { 60 }
    expect_sound_tabs(Model(Hull(design), Stock { length: 15, thickness }))
  }
}

test "no red mark crosses the number of a piece that has 20 by 10 mm" (
  design: Design,
  stock: Stock,
) {
  model = Model(Hull(design), stock)
  for index, template in model.templates {
    ends = model.templates.get(index + 1)?.square_ends() else []
    for piece in template.pieces {
      length = model.on_model(piece[piece.size - 1].x - piece[0].x)
      if length < 20.0 or model.on_model(widest_point(piece).y) < 10.0 { continue }
      :on_piece(room) = label_for(model, index + 1, piece) else panic("a large piece has no tab")
      expect not (room.from < model.hull.length / 2 < room.to)
      expect not ends.any(end => room.from < end.x < room.to)
    }
  }
}
