// All that's known about a design: its slices, what they're called, and how it floats.
import ./design { Design }
import ./flotation { Buoyancy, Flotation }
import ./hull { Hull, Point, millimeter }
import ./lines { Lines, Slice }
import ./tracing { Plane }

pub const station_spaces = 16
const buttock_spaces = 5

// The centerline is the buttock that gives the boat's outline, and the waterline is a level.
pub type Name = station(Int) | level(Int) | buttock(Int) | centerline | waterline

data Cut { name: Name, plane: Plane }

pub type Plan {
  pub readonly design: Design,
  pub readonly buoyancy: Buoyancy,
  pub readonly flotation: Flotation,
  pub readonly lines: Lines,
  // These go with the slices of `lines`, in the same order.
  pub readonly names: List<Name>,
  pub readonly deck_edge: List<Point>,
}
  claim @names.size == @lines.slices.size
  // Each slice is cut where its name says, no name is used twice, and none is missing.
  claim every index, name in @names { name.is_true_of(@lines.slices[index].plane, @lines.hull) }
  claim every later in 0..@names.size {
    every earlier in 0..later { @names[earlier] != @names[later] }
  }
  claim every name: Name {
    if name is not :waterline { @names.has(name) == name.is_in_grid(@lines.hull) }
  }
  // There's just one hull. It's the design's, and it's the one that's sliced, decked and floated.
  claim identical(@lines.hull, Hull(@design))
  claim @deck_edge == tracing.deck_edge(@lines.hull)
  claim @buoyancy == Buoyancy(@lines.hull)
  claim @flotation == @buoyancy.float(@design.weight)
  // A boat is never shown afloat with the sea above the lowest point of her deck.
  claim if @flotation is :afloat(draft) { draft * millimeter <= @lines.hull.depth() }
  // A swamped hull gets no waterline, and one that floats has it at its draft.
  claim @names.has(:waterline) == (@flotation is not :swamped)
  claim every index in 0..@names.size {
    if @names[index] is :waterline {
      @flotation is :afloat(draft)
        and @lines.slices[index].plane is :level(z)
        and z == draft * millimeter
    }
  }

// Stations count from the bow, levels from the keel and buttocks from the center.
spec fn Name.is_true_of(self, plane: Plane, hull: Hull) -> Bool {
  match self {
    :station(number) => plane is :station(x) and hull.length - x == hull.length * number / 16
    :level(number) => plane is :level(z) and z == number * (2 * hull.depth() / 15)
    :buttock(number) => plane is :buttock(y) and y == hull.half_beam() * number / 5
    :centerline => plane is :buttock(0)
    :waterline => plane is :level(_)
  }
}

// The levels go on up for as long as half a space is left below the tip of the bow.
spec fn Name.is_in_grid(self, hull: Hull) -> Bool {
  space = 2 * hull.depth() / 15
  match self {
    :station(number) => 1 <= number <= 15
    :level(number) => number >= 1 and number * space + space / 2 <= hull.height()
    :buttock(number) => 1 <= number <= 4
    :centerline => true
    :waterline => false
  }
}

pub fn Plan.new(design: Design) -> Plan {
  claim result.design == design

  hull = Hull(design)
  buoyancy = Buoyancy(hull)
  flotation = buoyancy.float(design.weight)
  var cuts = grid(hull)
  if flotation is :afloat(draft) {
    cuts.push(Cut { name: :waterline, plane: :level(draft * millimeter) })
  }

  Plan {
    design,
    buoyancy,
    flotation,
    lines: Lines(hull, cuts.map(cut => cut.plane)),
    names: cuts.map(cut => cut.name),
    deck_edge: tracing.deck_edge(hull),
  }
}

fn grid(hull: Hull) -> List<Cut> {
  claim every cut in result {
    cut.name.is_in_grid(hull) and cut.name.is_true_of(cut.plane, hull)
  }

  claim every later in 0..result.size {
    every earlier in 0..later { result[earlier].name != result[later].name }
  }

  claim every name: Name {
    if name.is_in_grid(hull) {
      any cut in result { cut.name == name }
    }
  }

  stations = List.filled_by(station_spaces - 1, index => {
    x = hull.length - hull.length * (index + 1) / station_spaces
    Cut { name: :station(index + 1), plane: :station(x) }
  })

  // The dip in the deck falls halfway between two levels, so that neither of them grazes it.
  spacing = hull.depth() * 2 / 15
  levels = List.filled_by((hull.height() - spacing / 2) / spacing, index => {
    Cut { name: :level(index + 1), plane: :level(spacing * (index + 1)) }
  })

  buttocks = List.filled_by(buttock_spaces - 1, index => {
    y = hull.half_beam() * (index + 1) / buttock_spaces
    Cut { name: :buttock(index + 1), plane: :buttock(y) }
  })

  cuts = stations + levels + buttocks + [Cut { name: :centerline, plane: :buttock(0) }]
  prove every name: Name {
    if name.is_in_grid(hull) { cuts[name.position(cuts.size)].name == name }
  }

  cuts
}

// Where a name stands in a grid of this many cuts.
spec fn Name.position(self, count: Int) -> Int {
  match self {
    :station(number) => number - 1
    :level(number) => 15 + number - 1
    :buttock(number) => count - 5 + number - 1
    else => count - 1
  }
}

pub fn Name.label(self) -> Text {
  match self {
    :station(number) => "station {number}"
    :level(number) => "level {number}"
    :buttock(number) => "buttock {number}"
    :centerline => "the centerline"
    :waterline => "the waterline"
  }
}

// This is empty for a slice that the plan doesn't have, such as a swamped boat's waterline.
pub fn Plan.points_of(self, name: Name) -> [Point] {
  index = @names.find(name) else return []
  @lines.slices[index].points
}
