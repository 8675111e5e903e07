// All that's known about a design: its slices, what they're called, and how it floats.
import ./design { Design }
import ./flotation { Buoyancy, Flotation }
import ./hull { Hull, Point, millimeter }
import ./lines { Lines, Slice }
import ./tracing { Plane }

pub const station_spaces = 16
const buttock_spaces = 5

// The centerline is the buttock that gives the boat's outline, and the waterline is a level.
pub type Name = station(Int) | level(Int) | buttock(Int) | centerline | waterline

data Cut { name: Name, plane: Plane }

pub type Plan {
  pub readonly design: Design,
  pub readonly buoyancy: Buoyancy,
  pub readonly flotation: Flotation,
  pub readonly lines: Lines,
  // These go with the slices of `lines`, in the same order.
  pub readonly names: List<Name>,
  pub readonly deck_edge: List<Point>,
}
  claim @names.size == @lines.slices.size
  // There's just one hull. It's the design's, and it's the one that's sliced, decked and floated.
  claim identical(@lines.hull, Hull(@design))
  claim @deck_edge == tracing.deck_edge(@lines.hull)
  claim @buoyancy == Buoyancy(@lines.hull)
  claim @flotation == @buoyancy.float(@design.weight)
  // A boat is never shown afloat with the sea above the lowest point of her deck.
  claim if @flotation is :afloat(draft) { draft * millimeter <= @lines.hull.depth() }
  // A swamped hull gets no waterline, and one that floats has it at its draft.
  claim @names.has(:waterline) == (@flotation is not :swamped)
  claim every index in 0..@names.size {
    if @names[index] is :waterline {
      @flotation is :afloat(draft)
        and @lines.slices[index].plane is :level(z)
        and z == draft * millimeter
    }
  }

pub fn Plan.new(design: Design) -> Plan {
  claim result.design == design

  hull = Hull(design)
  buoyancy = Buoyancy(hull)
  flotation = buoyancy.float(design.weight)
  var cuts = grid(hull)
  if flotation is :afloat(draft) {
    cuts.push(Cut { name: :waterline, plane: :level(draft * millimeter) })
  }

  Plan {
    design,
    buoyancy,
    flotation,
    lines: Lines(hull, cuts.map(cut => cut.plane)),
    names: cuts.map(cut => cut.name),
    deck_edge: tracing.deck_edge(hull),
  }
}

// Stations count from the bow, levels from the keel and buttocks from the center.
fn grid(hull: Hull) -> List<Cut> {
  claim every cut in result { cut.name is not :waterline }

  var cuts = List<Cut>()
  for number in 1..station_spaces {
    x = hull.length - hull.length * number / station_spaces
    cuts.push(Cut { name: :station(number), plane: :station(x) })
  }

  // The dip in the deck falls halfway between two levels, so that neither of them grazes it.
  spacing = hull.depth() * 2 / 15
  for number in 1..=(hull.height() - spacing / 2) / spacing {
    cuts.push(Cut { name: :level(number), plane: :level(spacing * number) })
  }

  for number in 1..buttock_spaces {
    y = hull.half_beam() * number / buttock_spaces
    cuts.push(Cut { name: :buttock(number), plane: :buttock(y) })
  }

  cuts.push(Cut { name: :centerline, plane: :buttock(0) })
  cuts
}

pub fn Name.label(self) -> Text {
  match self {
    :station(number) => "station {number}"
    :level(number) => "level {number}"
    :buttock(number) => "buttock {number}"
    :centerline => "the centerline"
    :waterline => "the waterline"
  }
}

// This is empty for a slice that the plan doesn't have, such as a swamped boat's waterline.
pub fn Plan.points_of(self, name: Name) -> [Point] {
  index = @names.find(name) else return []
  @lines.slices[index].points
}
