// A hull's lines: its slices in three directions, built so that they have to agree.
//
// No slice is worked out alone. Every traced point, and every crossing of two planes, goes into one
// cloud, and each slice is just the part of that cloud which lies in its plane.
import ./hull { Hull, Point }
import ./tracing { Plane, has_crossings }

// The points are in order along the curve.
pub data Slice { plane: Plane, points: List<Point> }

pub type Lines { pub readonly hull: Hull, pub readonly slices: List<Slice> }
  // Each slice lies in its own plane, and on the one surface. This isn't put in terms of
  // `has_on_skin`, which picks the points, since a slip there would then change the claim too.
  claim every slice in @slices {
    every point in slice.points { slice.plane.has(point) and is_way_out(@hull, point) }
  }
  // Wherever one slice has a point in another's plane, the other has that very point.
  claim every first in @slices {
    every second in @slices {
      every point in first.points {
        if second.plane.has(point) { second.points.has(point) }
      }
    }
  }
  // Slices can't agree just by being empty. Where two planes cross on the hull, there's a point.
  claim every first in @slices {
    every second in @slices {
      has_crossings(first.points, @hull, first.plane, second.plane)
    }
  }
  // Nor does a slice lose any point of the skin that was traced for it.
  claim every slice in @slices {
    every point in tracing.samples(@hull, slice.plane) {
      if slice.plane.has(point) and @hull.has_on_skin(point) { slice.points.has(point) }
    }
  }

pub fn Lines.new(hull: Hull, planes: [Plane]) -> Lines {
  claim identical(result.hull, hull) and result.slices.size == planes.size
  claim every index in 0..planes.size { result.slices[index].plane == planes[index] }

  cloud = cloud_for(hull, planes)
  var slices = List<Slice>()
  for done, plane in planes {
    invariant slices.size == done
    invariant every index in 0..done { slices[index].plane == planes[index] }
    invariant every slice in slices {
      every point in cloud {
        if slice.plane.has(point) { slice.points.has(point) }
      }
    }

    slices.push(slice_of(cloud, plane, hull.widest_x()))
  }

  prove every slice in slices {
    every other in planes { has_crossings(slice.points, hull, slice.plane, other) }
  } by {
    keeps_crossings(cloud, slice.points, hull)
  }

  Lines { hull, slices }
}

// The tracing only proposes points, and this keeps those that really are on the skin.
fn cloud_for(hull: Hull, planes: [Plane]) -> List<Point> {
  claim every point in result { hull.has_on_skin(point) }
  claim every first in planes {
    every second in planes { has_crossings(result, hull, first, second) }
  }

  claim every plane in planes {
    every point in tracing.samples(hull, plane) {
      if hull.has_on_skin(point) { result.has(point) }
    }
  }

  traced = planes.flat_map(plane => tracing.samples(hull, plane))
  prove every plane in planes {
    every point in tracing.samples(hull, plane) { traced.has(point) }
  }

  crossed = crossings(hull, planes)
  spec all_crossings = crossed
  cloud = (traced + crossed).filter(point => hull.has_on_skin(point))
  proof keeps_crossings(all_crossings, cloud, hull)
  cloud
}

// Every point of the hull at which two of the planes cross.
pub fn crossings(hull: Hull, planes: [Plane]) -> List<Point> {
  claim every first in planes {
    every second in planes { has_crossings(result, hull, first, second) }
  }

  planes.flat_map(first => crossings_of(first, hull, planes))
}

fn crossings_of(first: Plane, hull: Hull, planes: [Plane]) -> List<Point> {
  claim every second in planes { has_crossings(result, hull, first, second) }

  planes.flat_map(second => tracing.meeting_points(hull, first, second))
}

spec fn is_way_out(hull: Hull, point: Point) -> Bool {
  hull.has_on_side(point)
    or hull.has_on_bottom(point)
    or hull.has_on_stern(point)
    or hull.has_on_bow(point)
}

// Dropping points that are off a plane, or off the skin, loses none of that plane's crossings.
proof fn keeps_crossings(all: [Point], kept: [Point], hull: Hull) {
  claim every first: Plane {
    if every point in all {
      if first.has(point) and is_way_out(hull, point) { kept.has(point) }
    } {
      every second: Plane {
        if has_crossings(all, hull, first, second) { has_crossings(kept, hull, first, second) }
      }
    }
  }
}

fn slice_of(cloud: [Point], plane: Plane, widest_x: Int) -> Slice {
  claim result.plane == plane
  claim every point in result.points { plane.has(point) and cloud.has(point) }
  claim every point in cloud {
    if plane.has(point) { result.points.has(point) }
  }

  var points = cloud.filter(point => plane.has(point))

  // A station runs out and up from the keel. The others run from stern to bow, so where one is
  // square to the length, it runs out and down at the stern, and in and up at the bow.
  points.sort_by(point => {
    if plane is :station(_) { return (point.z, point.y) }
    (point.x, if point.x < widest_x { point.y - point.z } else { point.z - point.y })
  })

  Slice { plane, points }
}

// The unbroken curves of a slice. A level that's above the dip in the deck has a gap there.
pub fn Slice.curves(self, hull: Hull) -> List<List<Point>> {
  if not (@plane is :level(z) and z > hull.depth()) { return [@points] }
  gap = @points.partition_point(point => point.x < hull.lowest_deck_x())
  curves: List<List<Point>> = [@points[..gap], @points[gap..]]
  curves.filter(curve => not curve.is_empty())
}
