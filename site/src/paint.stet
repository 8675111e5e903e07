// Where a model floats, and which of its layers are painted as her bottom.
import ./hull { millimeter }
import ./model { Model }
import ./plan { Plan }

// `height_mm` is rounded, for quoting. The bottom is the layers from 1 to `bottom_layers`.
pub data Waterline { height_mm: Int, bottom_layers: Int }

pub fn waterline_on(model: Model, plan: Plan) -> Waterline? {
  require model.hull.length == plan.lines.hull.length

  // The model has a waterline just when the plan has, and it's that slice at the model's scale.
  claim (result is none) == not plan.names.has(:waterline)
  claim every index, name in plan.names {
    if name is :waterline {
      plan.lines.slices[index].plane is :level(z)
        and result is some(found)
        and found.is_at(z, model)
    }
  }

  // Nobody is told to paint a layer that she hasn't got.
  claim if result is some(found) { 0 <= found.bottom_layers <= model.templates.size }

  :afloat(draft_mm) = plan.flotation else return none
  draft = draft_mm * millimeter

  // At twice its height, a layer's middle is a whole number of tenths, so rounding the draft down
  // changes no answer. The model's own `layer_height` would wet a middle that's just dry.
  twice_draft_tenths = model.scale.to_tenths_rounded_down(2 * draft)
  thickness = model.stock.thickness_tenths
  first_dry = model.templates.find_where(it => (2 * it.number - 1) * thickness > twice_draft_tenths)

  // The layers below the first dry one are all wet, and the rest are all dry.
  prove every number in 1..=model.templates.size {
    (foot, top) = ((number - 1) * thickness, number * thickness)
    (number <= (first_dry else model.templates.size)) == (foot + top <= twice_draft_tenths)
  }

  // This is why the rounding changes no answer.
  prove every tenths: Int {
    (tenths <= twice_draft_tenths)
      == (tenths * model.hull.length <= 2 * draft * model.stock.length_cm * 100)
  }

  Waterline {
    height_mm: model.scale.to_nearest_mm(draft),
    bottom_layers: first_dry else model.templates.size,
  }
}

// A height of `z` on the boat is `z * cm * 10 / length` millimeters on the model. Both sides of
// each comparison are multiplied up, so that nothing is rounded.
spec fn Waterline.is_at(self, z: Int, model: Model) -> Bool {
  (cm, length) = (model.stock.length_cm, model.hull.length)
  (2 * @height_mm - 1) * length <= 2 * z * cm * 10 < (2 * @height_mm + 1) * length
    and every number in 1..=model.templates.size {
      (foot, top) =
        ((number - 1) * model.stock.thickness_tenths, number * model.stock.thickness_tenths)
      (number <= @bottom_layers) == ((foot + top) * length <= 2 * z * cm * 100)
    }
}

// The paint ends within half a layer and half a millimeter of the height that's quoted, unless she
// runs out of layers below there.
pub proof fn paint_meets_waterline(model: Model, plan: Plan) {
  require model.hull.length == plan.lines.hull.length
  claim if waterline_on(model, plan) is some(found) {
    tenths_over = found.bottom_layers * model.stock.thickness_tenths - found.height_mm * 10
    2 * tenths_over <= model.stock.thickness_tenths + 10
      and (found.bottom_layers == model.templates.size
        or -2 * tenths_over <= model.stock.thickness_tenths + 10)
  }
}

pub fn Waterline.words(self) -> Text {
  place = "Her waterline is {@height_mm} mm above the keel."
  match @bottom_layers {
    0 => place
    1 => "{place} Paint layer 1 dark red."
    else => "{place} Paint layers 1 to {@bottom_layers} dark red."
  }
}
