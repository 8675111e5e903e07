// Four classic boats, and every boat on the way from one to the next.
import ./design { Design, Dial, heaviest_kg, lightest_kg, mix }

const steps_between_boats = 40

pub const last_position = 3 * steps_between_boats

// A place on the slider that runs from the tug to the yacht.
pub type Position = Int where 0 <= it <= last_position

pub table Boat | label: Str {
  tug          | "Tug"
  trawler      | "Trawler"
  cutter       | "Cutter"
  yacht        | "Yacht"
}

// The settings are in the order of Dial's rows.
pub table design_of(boat: Boat) -> Design {
  :tug     => Design { settings: [50, 70, 45, 85, 5, 70, 3, 85, 25, 50], weight: 105_000 }
  :trawler => Design { settings: [40, 55, 60, 55, 25, 90, 28, 60, 15, 5], weight: 58_000 }
  :cutter  => Design { settings: [30, 40, 70, 35, 65, 40, 15, 20, 55, 100], weight: 24_000 }
  :yacht   => Design { settings: [45, 10, 50, 25, 95, 15, 95, 30, 95, 80], weight: 19_000 }
}

pub fn Boat.position(self) -> Position { Int(self) * steps_between_boats }

pub fn design_at(position: Position) -> Design {
  leg = min(position / steps_between_boats, Boat.all.size - 2)
  (from, to) = (design_of(Boat.all[leg]), design_of(Boat.all[leg + 1]))
  share = F64(position - leg * steps_between_boats) / F64(steps_between_boats)

  weight = (mix(F64(from.weight), F64(to.weight), share) / 100.0).round() * 100.0
  var blend = Design { ..from, weight: weight.to_int_clamped(lightest_kg, heaviest_kg) }
  for dial in Dial.all {
    setting = mix(F64(from.setting(dial)), F64(to.setting(dial)), share)
    blend.set(dial, setting.round().to_int_clamped(0, 100))
  }

  blend
}

// The place on the slider whose boat is shaped most like this one, at any length or weight.
pub fn nearest_position(design: Design) -> Position {
  positions = List.filled_by(last_position + 1, position => position)
  positions.min_by(position => unlikeness(design, design_at(position))) else 0
}

pub fn nearest_boat(design: Design) -> Boat {
  Boat.all[(nearest_position(design) + steps_between_boats / 2) / steps_between_boats]
}

fn unlikeness(a: Design, b: Design) -> Int {
  Dial.all.sum(dial => if dial is :length { 0 } else { (a.setting(dial) - b.setting(dial)).pow(2) })
}

test "the slider stays where it's put" {
  for position in 0..=last_position { expect nearest_position(design_at(position)) == position }
}

expect nearest_boat(design_at(19)) == :tug and nearest_boat(design_at(21)) == :trawler

test "the slider passes through each boat" {
  for boat in Boat.all { expect design_at(boat.position()) == design_of(boat) }
}

test "a boat on the way takes most from the nearer of its two neighbors" {
  design = design_at(90)
  expect design.setting(:bow_rake) == 35 and design.setting(:stern_shape) == 95
  expect design.weight == 22_800
}
