// The places where two slices cross, for someone to point at.
import ./figures { meters }
import ./hull { Point }
import ./layout { Aspect, Layout }
import ./plan { Plan }
import ./svg_path { Spot }
import ./tracing

// How near on the plan the pointer has to come.
const reach = 36.0

// `slices` are positions in the plan's list of them.
pub data Crossing { point: Point, slices: [Size; 2] }

pub fn all_in(plan: Plan) -> List<Crossing> {
  var crossings = List<Crossing>()
  for i, first in plan.lines.slices {
    for j, second in plan.lines.slices {
      for point in tracing.meeting_points(plan.lines.hull, first.plane, second.plane) {
        crossings.push(Crossing { point, slices: [i, j] })
      }
    }
  }

  crossings
}

pub fn nearest(crossings: [Crossing], layout: Layout, pointer: Spot) -> Crossing? {
  var found: Crossing? = none, least = reach
  for crossing in crossings {
    for aspect in Aspect.all {
      spot = layout.spot(aspect, crossing.point)
      distance = (spot.x - pointer.x).hypot(spot.y - pointer.y)
      if distance < least { (found, least) = (crossing, distance) }
    }
  }

  found
}

fn Crossing.names(self, plan: Plan) -> Text {
  @slices.map(index => plan.names[index].label()).join(" meets ")
}

// A station meets another slice just once, but a level can meet a buttock toward each end.
pub fn Crossing.label(self, plan: Plan) -> Text {
  if @slices.any(index => plan.names[index] is :station(_)) { return @names(plan) }
  end = if @point.x < plan.lines.hull.widest_x() { "aft" } else { "forward" }
  "{@names(plan)}, {end}"
}

pub fn Crossing.describe(self, plan: Plan) -> Text {
  names = @names(plan)
  (aft, out, up) = (meters(plan.lines.hull.length - @point.x), meters(@point.y), meters(@point.z))
  "Where {names}: {aft} from the bow, {out} from the center, {up} above the keel."
}
