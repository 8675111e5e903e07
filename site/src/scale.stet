// The model's scale, which is all that turns a length on the boat into one on the model, or back.
//
// A length on the boat is in micrometers, as a Hull's are. One on the model is in millimeters, or
// in tenths of a millimeter. Each name here gives that unit, and says which way the answer is
// rounded.
import ./hull { millimeter }

pub data Scale { boat_length: Int, model_mm: Int } where boat_length > 0 and model_mm > 0

// How many times as long as the model the boat is.
pub fn Scale.ratio(self) -> F64 { F64(@boat_length) / F64(@model_mm * millimeter) }

// This isn't rounded, and is for drawing.
pub fn Scale.to_mm(self, length: Int) -> F64 { F64(length) * F64(@model_mm) / F64(@boat_length) }

pub fn Scale.to_mm_rounded_up(self, length: Int) -> Int {
  (length * @model_mm).ceil_div(@boat_length)
}

pub fn Scale.to_tenths_rounded_down(self, length: Int) -> Int {
  length * @model_mm * 10 / @boat_length
}

// A half goes up.
pub fn Scale.to_nearest_mm(self, length: Int) -> Int {
  (2 * length * @model_mm + @boat_length) / (2 * @boat_length)
}

// A least length is rounded up and a greatest one down, so that rounding never breaks a rule.
pub fn Scale.from_mm_rounded_up(self, mm: Int) -> Int { (mm * @boat_length).ceil_div(@model_mm) }

pub fn Scale.from_mm_rounded_down(self, mm: Int) -> Int { mm * @boat_length / @model_mm }

pub fn Scale.from_tenths_rounded_up(self, tenths: Int) -> Int {
  (tenths * @boat_length).ceil_div(10 * @model_mm)
}

pub fn Scale.from_tenths_rounded_down(self, tenths: Int) -> Int {
  tenths * @boat_length / (10 * @model_mm)
}

pub fn tenths_as_mm(tenths: Int) -> F64 { F64(tenths) / 10.0 }
