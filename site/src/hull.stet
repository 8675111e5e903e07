// Half of a hull at its real size, as a solid that everything else measures.
//
// Lengths are whole micrometers. That's far finer than any drawing shows, and it lets two slices
// share a point exactly, with no tolerance.
import ./design { Design, Kilograms }
import ./surface { Surface }

pub const millimeter = 1_000
pub const meter = 1_000_000

// `x` is forward from the stern, `y` is out from the center plane, and `z` is up from the keel.
pub data Point { x: Int, y: Int, z: Int }

pub type Hull { pub readonly length: Int, surface: Surface } where 8 * meter <= length <= 28 * meter

pub fn Hull.new(design: Design) -> Hull {
  Hull { length: 8 * meter + design.setting(:length) * meter / 5, surface: Surface(design) }
}

// A model and its parts are made from the hull alone, so her weight never changes what's cut out.
pub proof fn weight_leaves_hull_alone(design: Design, weight: Kilograms) {
  claim identical(Hull(Design { ..design, weight }), Hull(design))
}

pub fn Hull.half_beam(self) -> Int {
  claim 80 * @length <= 1000 * result <= 202 * @length

  @full_size(@surface.half_beam)
}

// The height of the deck where it's lowest, which is where the sea would first come in.
pub fn Hull.depth(self) -> Int {
  claim 11 * @length <= 100 * result <= 23 * @length

  @full_size(@surface.depth)
}

// The height of the bow, which is the highest point.
pub fn Hull.height(self) -> Int {
  claim @depth() < result and 100 * result <= 31 * @length

  @full_size(@surface.bow_height)
}

pub fn Hull.widest_x(self) -> Int { @full_size(surface.widest_at) }

pub fn Hull.lowest_deck_x(self) -> Int { @full_size(surface.lowest_deck_at) }

pub fn Hull.deck_height(self, x: Int) -> Int { @full_size(@surface.deck_height(@share(x))) }

// This is negative where there's no hull at all. It goes on above the deck, which trims it later.
pub fn Hull.half_breadth(self, x: Int, z: Int) -> Int {
  if x < 0 or x > @length or z < 0 { return -1 }
  breadth = @surface.half_breadth(@share(x), @share(z))
  if breadth < 0.0 { -1 } else { @full_size(breadth) }
}

pub fn Hull.holds(self, point: Point) -> Bool { 0 <= point.y <= @half_breadth(point.x, point.z) }

// A point is on the skin if it's in the hull, and one step out, down, forward or aft is not.
pub fn Hull.has_on_skin(self, point: Point) -> Bool {
  (x, y, z) = (point.x, point.y, point.z)
  @holds(point)
    and (y == @half_breadth(x, z)
      or y > @half_breadth(x, z - 1)
      or y > @half_breadth(x - 1, z)
      or y > @half_breadth(x + 1, z))
}

// These are the four parts of the skin.
pub spec fn Hull.has_on_side(self, point: Point) -> Bool {
  @holds(point) and point.y == @half_breadth(point.x, point.z)
}

pub spec fn Hull.has_on_bottom(self, point: Point) -> Bool {
  @holds(point) and not @holds(Point { ..point, z: point.z - 1 })
}

pub spec fn Hull.has_on_stern(self, point: Point) -> Bool {
  @holds(point) and not @holds(Point { ..point, x: point.x - 1 })
}

pub spec fn Hull.has_on_bow(self, point: Point) -> Bool {
  @holds(point) and not @holds(Point { ..point, x: point.x + 1 })
}

fn Hull.share(self, length: Int) -> F64 { F64(length) / F64(@length) }

fn Hull.full_size(self, share: F64) -> Int {
  (share * F64(@length)).round().to_int(low: 0, high: @length)
    else panic("nothing on a hull is longer than the hull")
}
