// What someone chooses about a boat: where each slider stands, and what she weighs.

pub const lightest_kg = 1_000
pub const heaviest_kg = 2_000_000

pub type Setting = Int where 0 <= it <= 100
pub type Kilograms = Int where lightest_kg <= it <= heaviest_kg

pub table Dial | label: Str {
  length       | "Length"
  width        | "Width"
  depth        | "Depth"
  fullness     | "Fullness"
  keel         | "Keel"
  sheer        | "Deck curve"
  bow_rake     | "Bow rake"
  bow_shape    | "Bow shape"
  stern_rake   | "Stern rake"
  stern_shape  | "Stern shape"
}

pub data Design { settings: [Setting; 10], weight: Kilograms }

pub fn Design.setting(self, dial: Dial) -> Setting { @settings[Int(dial)] }

pub fn Design.set(edit self, dial: Dial, setting: Setting) { @settings[Int(dial)] = setting }

// The number that a dial picks, when its two ends stand for `low` and `high`.
pub fn Design.between(self, dial: Dial, low: F64, high: F64) -> F64 {
  mix(low, high, F64(@setting(dial)) / 100.0)
}

pub fn mix(from: F64, to: F64, share: F64) -> F64 { from + (to - from) * share }
