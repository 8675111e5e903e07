// Where a model floats, and which of its layers are painted as her bottom.
import ./hull { millimeter }
import ./model { Model }
import ./plan { Plan }

// `height_mm` is rounded, for quoting. The bottom is the layers from 1 to `bottom_layers`.
pub data Waterline { height_mm: Int, bottom_layers: Int }

// A swamped boat has none.
pub fn waterline_on(model: Model, plan: Plan) -> Waterline? {
  :afloat(draft_mm) = plan.flotation else return none

  // Heights here are in tenths of a millimeter times the hull's length, which keeps them exact.
  // The model's own `layer_height` is rounded down, so it would wet a middle that's just dry.
  height = draft_mm * millimeter * model.stock.length * 100
  layer = model.stock.thickness * model.hull.length
  one_mm = 10 * model.hull.length
  Waterline {
    height_mm: (2 * height + one_mm) / (2 * one_mm),
    bottom_layers: model.templates.count(it => (2 * it.number - 1) * layer <= 2 * height),
  }
}

pub fn Waterline.words(self) -> Text {
  place = "Her waterline is {@height_mm} mm above the keel."
  match @bottom_layers {
    0 => place
    1 => "{place} Paint layer 1 dark red."
    else => "{place} Paint layers 1 to {@bottom_layers} dark red."
  }
}
