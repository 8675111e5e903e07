// Archimedes' rule: a hull sinks until it has pushed aside its own weight of water.
import ./design { Kilograms, mix }
import ./hull { Hull, meter, millimeter }

// A square meter of sea water, one millimeter deep, weighs this many grams.
const grams_per_liter = 1025.0

const measured_levels = 100
const strips_per_level = 100

pub type Flotation = afloat(draft_mm: Size) | swamped

// The grams of water that each millimeter of a hull pushes aside, from the keel up to the lowest
// point of the deck.
pub data Buoyancy { slabs: List<u32> }

pub fn Buoyancy.new(hull: Hull) -> Buoyancy {
  claim result.slabs.size == hull.depth() / millimeter

  // The levels are spaced as the squares are, since the area changes fastest just above the keel.
  depth = hull.depth()
  areas = List.filled_by(measured_levels + 1, level => {
    area_at(hull, depth * level * level / (measured_levels * measured_levels))
  })

  slabs = List.filled_by(depth / millimeter, slab => {
    middle = F64(slab * millimeter + millimeter / 2)
    level = (middle / F64(depth)).sqrt() * F64(measured_levels)
    below = level.to_int_clamped(0, measured_levels - 1)
    grams = mix(areas[below], areas[below + 1], level - F64(below)) * grams_per_liter
    u32(grams.round().to_int() else panic("an area is a finite number"))
  })

  Buoyancy { slabs }
}

// The square meters that both halves of the hull cover at this height.
fn area_at(hull: Hull, z: Int) -> F64 {
  strip = hull.length / strips_per_level
  var breadths = 0
  for index in 0..strips_per_level {
    breadths += 2 * max(hull.half_breadth(index * strip + strip / 2, z), 0)
  }

  F64(breadths) / F64(meter) * F64(strip) / F64(meter)
}

// The most that the hull can carry, in kilograms.
pub fn Buoyancy.capacity(self) -> Int {
  claim result * 1000 <= @displaced(@slabs.size) < (result + 1) * 1000

  @slabs.sum(slab => Int(slab)) / 1000
}

// The grams of water that are pushed aside at this draft.
pub spec fn Buoyancy.displaced(self, draft_mm: Int) -> Int {
  @slabs[..draft_mm].sum(slab => Int(slab))
}

pub fn Buoyancy.float(self, weight: Kilograms) -> Flotation {
  // She's swamped just when the whole hull, up to the deck, displaces less than she weighs.
  claim (result is :swamped) == (@displaced(@slabs.size) < weight * 1000)

  // The waterline is on the hull. It displaces her weight, and a millimeter less would not.
  claim if result is :afloat(draft) {
    1 <= draft <= @slabs.size and @displaced(draft - 1) < weight * 1000 <= @displaced(draft)
  }

  var grams = 0
  for index, slab in @slabs {
    grams += slab
    if grams >= weight * 1000 { return :afloat(index + 1) }
  }

  :swamped
}

// The capacity that the page quotes is the very weight past which it says "swamped".
pub proof fn swamps_past_capacity(buoyancy: Buoyancy, weight: Kilograms) {
  claim (buoyancy.float(weight) is :swamped) == (weight > buoyancy.capacity())
}

// Taking weight off never swamps a boat, or makes her float deeper.
pub proof fn lighter_floats_higher(buoyancy: Buoyancy, light: Kilograms, heavy: Kilograms) {
  claim if light <= heavy and buoyancy.float(heavy) is :afloat(deep) {
    buoyancy.float(light) is :afloat(shallow) and shallow <= deep
  }
}
