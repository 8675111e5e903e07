// The two ways to choose a weight, which are to slide and to type.
import ./design { Kilograms, heaviest_kg, lightest_kg }

// Each notch adds the same share, so the slider is as fine for a launch as it is for a ship.
const notches_per_tenfold = 100

pub const last_notch = 330

pub type Notch = Int where 0 <= it <= last_notch

// The weight is rounded to three figures.
pub fn at_notch(notch: Notch) -> Kilograms {
  leading = 100.0 * F64(10).pow(F64(notch % notches_per_tenfold) / F64(notches_per_tenfold))
  kilograms = leading.round() * F64(10).powi(1 + notch / notches_per_tenfold)
  kilograms.to_int_clamped(lightest_kg, heaviest_kg)
}

pub fn nearest_notch(weight: Kilograms) -> Notch {
  tenfolds = (F64(weight) / F64(lightest_kg)).log10()
  (tenfolds * F64(notches_per_tenfold)).round().to_int_clamped(0, last_notch)
}

// Reads a number of tonnes, to the nearest ten kilograms.
pub fn parse(tonnes: Str) -> Kilograms? {
  number = try read_number(tonnes.trim())
  Kilograms.of(try ((number * 100.0).round() * 10.0).to_int())
}

// A comma with three digits after it could mark either thousands or decimals, so it's refused.
fn read_number(text: Str) -> F64? {
  (whole, some(fraction)) = text.cut(',') else return text.to_float()
  if not is_digits(whole) or not is_digits(fraction) or fraction.size > 2 { return none }
  "{whole}.{fraction}".to_float()
}

fn is_digits(text: Str) -> Bool {
  not text.is_empty() and text.bytes.all(byte => byte.is_digit())
}

test "each notch has a weight of its own, from the lightest to the heaviest" {
  expect at_notch(0) == lightest_kg and at_notch(last_notch) == heaviest_kg
  for notch in 0..=last_notch { expect nearest_notch(at_notch(notch)) == notch }
}

expect parse(" 12.35 ") == 12_350 and parse("1") == 1_000 and parse("2000") == 2_000_000
expect parse(each("", "ten", "0.99", "2000.01", "-5", "1e300", "1,000")) is none
expect parse("12,5") == 12_500 and parse(" 12,35 ") == 12_350 and parse("12,05") == 12_050

expect parse(
  each(",5", "12,", "12,345", "1,e2", "1e1,5", "1.2,5", "1,.5", "12, 5", "-1,5", "2000,01")
) is none

test "any weight can be typed with a decimal comma" (weight: Kilograms) {
  expect parse("{weight / 1000},{(weight / 10 % 100).zero_pad(2)}") == weight / 10 * 10
  expect parse("{weight / 1000},{weight / 100 % 10}") == weight / 100 * 100
  expect parse("{weight / 1000},{(weight % 1000).zero_pad(3)}") is none
}
