// The one smooth surface of a hull, as a formula for how far it stands out from the center plane.
//
// Every length here is a share of the hull's own. `x` runs from 0 at the stern to 1 at the bow, and
// `z` is the height above the keel. The hull never narrows on the way up, and never widens on the
// way from `widest_at` to either end. The slicing relies on both, and hull.tests checks them.
import ./design { Design, mix }

pub const widest_at = 0.47
pub const lowest_deck_at = 0.28

pub type Surface {
  pub readonly half_beam: F64,
  // The deck's height where it's lowest, and at each end.
  pub readonly depth: F64,
  pub readonly bow_height: F64,
  stern_height: F64,
  // The power that bends a cross section. 1 would give a straight V, and 8 is nearly a box.
  bilge_power: F64,
  keel: Keel,
  bow: Bow,
  stern: Stern,
}
  // However the sliders stand, she has a boat's proportions.
  claim 0.089 <= @half_beam <= 0.201
  claim 0.119 <= @depth <= 0.221 and @depth + 0.019 <= @bow_height <= 0.301

// `thickness` and `fillet` are shares of the half beam.
data Keel { height: F64, thickness: F64, fillet: F64 }

// These run from 0 to 1, as their sliders do.
data Bow { rake: F64, bluffness: F64 }

// Seen from above, the stern is the curve (1 - reach ^ corner_power) ^ tip_power.
data Stern { rake: F64, taper: F64, corner_power: F64, tip_power: F64 }

pub fn Surface.new(design: Design) -> Surface {
  depth = design.between(:depth, 0.12, 0.22)
  sheer = design.between(:sheer, 0.02, 0.08)
  squareness = design.between(:stern_shape, 0.0, 1.0)
  Surface {
    half_beam: design.between(:width, 0.09, 0.2),
    depth,
    bow_height: depth + sheer,
    stern_height: depth + sheer / 4.0,
    bilge_power: mix(1.9, 8.0, design.between(:fullness, 0.0, 1.0).pow(1.5)),
    keel: Keel {
      height: depth * design.between(:keel, 0.04, 0.42),
      thickness: design.between(:keel, 0.05, 0.11),
      fillet: design.between(:keel, 0.3, 0.75),
    },
    bow: Bow {
      rake: design.between(:bow_rake, 0.0, 1.0),
      bluffness: design.between(:bow_shape, 0.0, 1.0),
    },
    stern: Stern {
      rake: design.between(:stern_rake, 0.0, 1.0),
      taper: mix(0.1, 0.35, squareness),
      corner_power: mix(2.5, 24.0, squareness.powi(3)),
      tip_power: mix(0.9, 0.3, squareness.sqrt()),
    },
  }
}

pub fn Surface.deck_height(self, x: F64) -> F64 {
  if x < lowest_deck_at {
    return mix(@depth, @stern_height, (1.0 - x / lowest_deck_at).powi(2))
  }

  mix(@depth, @bow_height, ((x - lowest_deck_at) / (1.0 - lowest_deck_at)).powi(2))
}

// This is negative past the ends of the hull, and it goes on above the deck. The two halves meet at
// `widest_at` with the same section and no slope, so there's no seam.
pub fn Surface.half_breadth(self, x: F64, z: F64) -> F64 {
  @half_beam * if x < widest_at { @aft_share(x, z) } else { @fore_share(x, z) }
}

fn Surface.fore_share(self, x: F64, z: F64) -> F64 {
  reach = share_of_way(x, @stem_at(z))
  if reach > 1.0 { return -1.0 }

  // The entry is hollow below 0 and blunt above it. It fills out toward the deck, to give flare.
  entry = mix(mix(-0.75, 0.1, @bow.bluffness), mix(0.1, 1.0, @bow.bluffness), z / @bow_height)
  outline = (1.0 - reach.powi(2)) * (1.0 + entry * reach.powi(2))

  nearness = share_of_way(x, 1.0).powi(2)
  floor = @keel.height * (1.0 + 0.3 * nearness)
  body = @section(z, floor, mix(@depth, @bow_height, nearness), nearness)
  outline * smooth_max(body, @keel.thickness * (1.0 + z / @bow_height), @keel.fillet)
}

// The stem falls back from the tip of the bow, and rounds into the keel at its foot.
fn Surface.stem_at(self, z: F64) -> F64 {
  drop = 1.0 - z / @bow_height
  slope = mix(0.01, 0.16, @bow.rake) * drop
  spoon = 0.2 * @bow.rake * drop.powi(2) * (2.0 - drop)
  forefoot = 0.09 * (1.0 - (1.0 - drop.powi(5)).sqrt())
  1.0 - slope - spoon - forefoot
}

// Aft, the body sweeps up to overhang the water, while the keel goes on as far as the sternpost.
fn Surface.aft_share(self, x: F64, z: F64) -> F64 {
  rake = @stern.rake
  drop = 1.0 - z / @stern_height
  reach = share_of_way(x, mix(0.05, 0.2, rake) * drop)
  if reach > 1.0 { return -1.0 }

  corner = (1.0 - reach.pow(@stern.corner_power)).pow(@stern.tip_power)
  outline = (1.0 - @stern.taper * reach.powi(2)) * corner

  along = share_of_way(x, 0.0)
  nearness = along.powi(2)
  floor = mix(@keel.height, @depth * mix(0.68, 0.95, rake), nearness * mix(along, 1.0, rake))
  body = @section(z, floor, mix(@depth, @stern_height, nearness), nearness)

  sternpost = mix(0.06, 0.2, rake) + mix(0.0, 0.11, rake) * drop
  fin = @keel.thickness * (1.0 + z / @bow_height - share_of_way(x, sternpost).powi(12))
  section = smooth_max(body, fin, @keel.fillet)
  if section < 0.0 { -1.0 } else { outline * section }
}

// A cross section of the body, which grows from 0 at `floor` to 1 at `top`. It becomes more of a V
// with its `nearness` to an end of the hull.
fn Surface.section(self, z: F64, floor: F64, top: F64, nearness: F64) -> F64 {
  power = mix(@bilge_power, 1.6, 0.8 * nearness)
  rise = (z - floor) / (top - floor)
  if rise >= 1.0 { return 1.0 }

  // Below its floor the section goes gently negative, which lets the keel's fillet fade out.
  if rise < 0.0 { return power * rise / (1.0 - power * rise / 2.0) }
  1.0 - (1.0 - rise).pow(power)
}

// How far `x` is on the way from the widest section to `end`.
fn share_of_way(x: F64, end: F64) -> F64 { (x - widest_at) / (end - widest_at) }

// The larger number, with the corner rounded off where the two are within `fillet` of each other.
fn smooth_max(a: F64, b: F64, fillet: F64) -> F64 {
  overlap = max(1.0 - (a - b).abs() / fillet, 0.0)
  max(a, b) + overlap.powi(3) * fillet / 6.0
}
