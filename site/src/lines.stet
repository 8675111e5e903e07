// A hull's lines: its slices in three directions, built so that they have to agree.
//
// No slice is worked out alone. Every traced point, and every crossing of two planes, goes into one
// cloud, and each slice is just the part of that cloud which lies in its plane.
import ./hull { Hull, Point }
import ./tracing { Plane }

// The points are in order along the curve.
pub data Slice { plane: Plane, points: List<Point> }

pub type Lines { pub readonly hull: Hull, pub readonly slices: List<Slice> }
  // Each slice lies in its own plane, and on the one surface.
  claim every slice in @slices {
    every point in slice.points { slice.plane.has(point) and @hull.has_on_skin(point) }
  }
  // Wherever one slice has a point in another's plane, the other has that very point.
  claim every first in @slices {
    every second in @slices {
      every point in first.points {
        if second.plane.has(point) { second.points.has(point) }
      }
    }
  }

pub fn Lines.new(hull: Hull, planes: [Plane]) -> Lines {
  claim identical(result.hull, hull) and result.slices.size == planes.size
  claim every index in 0..planes.size { result.slices[index].plane == planes[index] }

  cloud = cloud_for(hull, planes)
  var slices = List<Slice>()
  for plane in planes { slices.push(slice_of(cloud, plane, hull.widest_x())) }
  Lines { hull, slices }
}

// The tracing only proposes points, and this keeps those that really are on the skin.
fn cloud_for(hull: Hull, planes: [Plane]) -> List<Point> {
  claim every point in result { hull.has_on_skin(point) }

  proposed = planes.flat_map(plane => tracing.samples(hull, plane)) + crossings(hull, planes)
  proposed.filter(point => hull.has_on_skin(point))
}

// Every point of the hull at which two of the planes cross.
pub fn crossings(hull: Hull, planes: [Plane]) -> List<Point> {
  planes.flat_map(first => planes.flat_map(second => tracing.meeting_points(hull, first, second)))
}

fn slice_of(cloud: [Point], plane: Plane, widest_x: Int) -> Slice {
  claim result.plane == plane
  claim every point in result.points { plane.has(point) and cloud.has(point) }
  claim every point in cloud {
    if plane.has(point) { result.points.has(point) }
  }

  var points = cloud.filter(point => plane.has(point))

  // A station runs out and up from the keel. The others run from stern to bow, so where one is
  // square to the length, it runs out and down at the stern, and in and up at the bow.
  points.sort_by(point => {
    if plane is :station(_) { return (point.z, point.y) }
    (point.x, if point.x < widest_x { point.y - point.z } else { point.z - point.y })
  })

  Slice { plane, points }
}

// The unbroken curves of a slice. A level that's above the dip in the deck has a gap there.
pub fn Slice.curves(self, hull: Hull) -> List<List<Point>> {
  if not (@plane is :level(z) and z > hull.depth()) { return [@points] }
  gap = @points.partition_point(point => point.x < hull.lowest_deck_x())
  curves: List<List<Point>> = [@points[..gap], @points[gap..]]
  curves.filter(curve => not curve.is_empty())
}
