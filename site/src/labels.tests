import ./design { Design, Dial }
import ./fleet
import ./model { Stock }
import ./paper { Paper }
import ./test_helpers/designs { extreme_designs }

fn labels_in(kit: Kit, number: Int) -> List<Text> {
  labeled_parts(kit, number).map(labeled => labeled.label)
}

test "only a layer that has a joint is lettered" {
  model = Model(Hull(fleet.design_of(:cutter)), Stock { length_cm: 30, thickness_tenths: 30 })
  kit = Kit(model, :small)
  expect labels_in(kit, 8) == ["8"] and labels_in(kit, 20) == ["20", "20"]
  for number in 9..=19 { expect labels_in(kit, number) == ["{number}a", "{number}b"] }
  expect labels_in(Kit(model, :large), 9) == ["9"]
}

// This measures in millimeters on the model.
fn expect_sound_tabs(model: Model, paper: Paper) {
  kit = Kit(model, paper)
  for template in model.templates {
    parts = labeled_parts(kit, template.number)
    var reaches = List<(F64, F64)>()
    for labeled in parts {
      side = labeled.part.side
      (first, last) = (model.scale.to_mm(side[0].x), model.scale.to_mm(side[side.size - 1].x))
      breadth = model.scale.to_mm(labeled.part.widest_point().y)
      :on_tab(tab) = labeled.place else {
        expect breadth >= 2.5
        reaches.push((first, last))
        continue
      }

      (from, to) = (model.scale.to_mm(tab.from), model.scale.to_mm(tab.to))
      expect last - first < 10.0 or breadth < 10.0
      expect to - from >= 8.0 and min(to, last) - max(from, first) >= 0.5
      expect 0 <= tab.from and tab.to <= model.hull.length
      reaches.push((min(from, first), max(to, last)))
    }

    if reaches is [stern, bow] and template.pieces.size == 2 and parts.any(it => it.has_tab()) {
      expect stern.1 + 3.0 <= bow.0
    }
  }
}

test "slivers have tabs and large parts don't, and each tab is joined to its part alone" (
  design: Design,
  stock: Stock,
  paper: Paper,
) {
  expect_sound_tabs(Model(Hull(design), stock), paper)
}

test "at 15 cm, each extreme boat has tabs just where they're needed, each joined to one part" {
  set_time_limit(120s)

  // The boat's length makes no difference to a model, so that slider chooses the materials.
  for design in extreme_designs() {
    thickness = if design.setting(:length) == 0 { 10 } else { 60 }
    expect_sound_tabs(
      Model(Hull(design), Stock { length_cm: 15, thickness_tenths: thickness }),
      :small,
    )
  }
}

test "no red mark crosses the label of a part that has 20 by 10 mm" (
  design: Design,
  stock: Stock,
  paper: Paper,
) {
  model = Model(Hull(design), stock)
  kit = Kit(model, paper)
  for index, template in model.templates {
    ends = model.templates.get(index + 1)?.square_ends() else []
    for labeled in labeled_parts(kit, template.number) {
      side = labeled.part.side
      length = model.scale.to_mm(side[side.size - 1].x - side[0].x)
      if length < 20.0 or model.scale.to_mm(labeled.part.widest_point().y) < 10.0 { continue }
      :in_box(box) = labeled.place else panic("a large part has no tab")
      expect not (box.from < model.hull.length / 2 < box.to)
      expect not ends.any(end => box.from < end.x < box.to)
    }
  }
}
