// Cuts one piece into parts at its joints. Lengths are at the boat's own size.
import ./hull { Point }
import ./piece { Part, Piece }

// The parts on either side of a joint both have the corner where it meets the piece's side.
pub fn cut_across(piece: Piece, joints: [Int]) -> List<Part> {
  proved require every at, x in joints { x > (joints.get(at - 1) else piece.first_x()) }
  claim butted(result) == piece.side
  claim meet_at(result, joints, piece)

  var parts = List<Part>(), rest: List<Point> = piece.side
  for done, x in joints {
    invariant parts.size == done and rest.size > 0 and rest.last() == piece.side.last()
    invariant if done == 0 {
      rest == piece.side
    } else {
      parts[0].side.first() == piece.side.first()
    }

    invariant if done > 0 { joined(butted(parts), rest) == piece.side }
    invariant if done > 0 { meet(parts[done - 1].side, rest, joints[done - 1], piece) }
    invariant every k in 0..done - 1 { meet(parts[k].side, parts[k + 1].side, joints[k], piece) }

    at = first_from(rest, x)
    corner = corner_at(piece, x)
    parts.push(Part { side: rest[..at] + [corner] })
    rest = [corner] + rest[at..]
  }

  parts.push(Part { side: rest })
  parts
}

fn first_from(side: [Point], x: Int) -> Int {
  side.find_where(point => point.x >= x) else panic("a joint is between its piece's ends")
}

// This is on the template's own line, which can be a hair off the hull that it was traced from.
fn corner_at(piece: Piece, x: Int) -> Point {
  claim result.x == x and is_on_line(result, piece)

  at = first_from(piece.side, x)
  (aft, fore) = (piece.side[at - 1], piece.side[at])
  Point { x, y: aft.y + (fore.y - aft.y) * (x - aft.x) / (fore.x - aft.x), z: aft.z }
}

// The side that parts make end to end, without the corners where they meet.
pub spec fn butted(parts: [Part]) -> [Point] {
  last = parts.last() else return []
  if parts.size == 1 { last.side } else { joined(butted(parts[..parts.size - 1]), last.side) }
}

spec fn joined(aft: [Point], fore: [Point]) -> [Point] {
  if aft.is_empty() or fore.is_empty() { [] } else { aft[..aft.size - 1] + fore[1..] }
}

// The parts run from one end of the piece to the other, and each meets the next at a joint.
pub spec fn meet_at(parts: [Part], joints: [Int], piece: Piece) -> Bool {
  parts.size == joints.size + 1
    and parts[0].side.first() == piece.side.first()
    and parts[joints.size].side.last() == piece.side.last()
    and every at, x in joints { meet(parts[at].side, parts[at + 1].side, x, piece) }
}

// Two parts share a corner at `x`. It's on the piece's own line, so it doesn't change the shape.
pub spec fn meet(aft: [Point], fore: [Point], x: Int, piece: Piece) -> Bool {
  aft.size >= 2
    and fore.size >= 2
    and aft[aft.size - 1] == fore[0]
    and aft[aft.size - 2].x < x <= fore[1].x
    and fore[0].x == x
    and is_on_line(fore[0], piece)
}

// It's within a micrometer of the straight line from one of the piece's points to the next.
spec fn is_on_line(point: Point, piece: Piece) -> Bool {
  any at in 1..piece.side.size { is_between(point, piece.side[at - 1], piece.side[at]) }
}

spec fn is_between(point: Point, aft: Point, fore: Point) -> Bool {
  (run, rise) = (fore.x - aft.x, fore.y - aft.y)
  aft.x < point.x <= fore.x
    and point.z == aft.z
    and ((point.y - aft.y) * run - (point.x - aft.x) * rise).abs() < run
}
