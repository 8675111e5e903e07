// The two ways to choose a weight, which are to slide and to type.
import ./design { Kilograms, heaviest_kg, lightest_kg }

// Each notch adds the same share, so the slider is as fine for a launch as it is for a ship.
const notches_per_tenfold = 100

pub const last_notch = 330

pub type Notch = Int where 0 <= it <= last_notch

// The weight is rounded to three figures.
pub fn at_notch(notch: Notch) -> Kilograms {
  leading = 100.0 * F64(10).pow(F64(notch % notches_per_tenfold) / F64(notches_per_tenfold))
  kilograms = leading.round() * F64(10).powi(1 + notch / notches_per_tenfold)
  kilograms.to_int_clamped(lightest_kg, heaviest_kg)
}

pub fn nearest_notch(weight: Kilograms) -> Notch {
  tenfolds = (F64(weight) / F64(lightest_kg)).log10()
  (tenfolds * F64(notches_per_tenfold)).round().to_int_clamped(0, last_notch)
}

// Reads a number of tonnes, to the nearest ten kilograms.
pub fn parse(tonnes: Str) -> Kilograms? {
  number = try tonnes.trim().to_float()
  Kilograms.of(try ((number * 100.0).round() * 10.0).to_int())
}

test "each notch has a weight of its own, from the lightest to the heaviest" {
  expect at_notch(0) == lightest_kg and at_notch(last_notch) == heaviest_kg
  for notch in 0..=last_notch { expect nearest_notch(at_notch(notch)) == notch }
}

expect parse(" 12.35 ") == 12_350 and parse("1") == 1_000 and parse("2000") == 2_000_000
expect parse(each("", "ten", "0.99", "2000.01", "-5", "1e300", "1,000")) is none
