// Looks at the cardboard model from an angle. Lengths are the model's millimeters.
import ./hull { Point }
import ./model { Model }
import ./piece { Piece }
import ./svg_path { Spot }

pub const shades = 12

// Both are in degrees. A positive turn brings the bow nearer, and a positive tilt shows the deck.
pub data Camera { turn: F64 = 20.0, tilt: F64 = 12.0 }

// The limits keep the viewer in front of the board, and the board inside its picture.
pub fn Camera.swing(edit self, across: F64, down: F64) {
  @turn = (@turn - across).clamp(-45.0, 45.0)
  @tilt = (@tilt + down).clamp(-18.0, 18.0)
}

// The middle of the model's flat back is at the origin.
pub fn Camera.spot(self, model: Model, point: Point) -> Spot {
  (turn, tilt) = (@turn.to_radians(), @tilt.to_radians())
  x = model.scale.to_mm(point.x - model.hull.length / 2)
  y = model.scale.to_mm(point.y)
  z = model.scale.to_mm(point.z - model.hull.height() / 2)
  nearness = x * turn.sin() + y * turn.cos()
  Spot { x: x * turn.cos() - y * turn.sin(), y: nearness * tilt.sin() - z * tilt.cos() }
}

// One piece of cardboard. `edges` has a path for each shade, from the darkest to the lightest.
pub data Slab { face: Text, edges: List<Text>, seam: Text }

pub fn Camera.slab(self, model: Model, border: [Point]) -> Slab {
  half = model.layer_height / 2
  top = border.map(point => @spot(model, Point { ..point, z: point.z + half }))
  bottom = border.map(point => @spot(model, Point { ..point, z: point.z - half }))

  var edges: List<Text> = List.filled(shades, "")
  for to in 1..border.size {
    from = to - 1

    // An edge that runs leftward on the screen faces away.
    if top[to].x <= top[from].x { continue }
    edges[shade(border[from], border[to])].add(svg_path.closed([
      top[from],
      top[to],
      bottom[to],
      bottom[from],
    ]))
  }

  (near, far) = if @tilt >= 0.0 { (top, bottom) } else { (bottom, top) }
  Slab { face: svg_path.closed(near), edges, seam: svg_path.closed(far) }
}

// The line of a joint, which meets its piece's side at `corner`. It crosses the face that's in
// sight, and goes on over the edge unless a broader stretch of the piece hides that.
pub fn Camera.joint(self, model: Model, piece: Piece, corner: Point) -> Text {
  to_face = model.layer_height / 2 * if @tilt >= 0.0 { 1 } else { -1 }
  on_face = Point { ..corner, z: corner.z + to_face }
  var line: List<Point> = [Point { ..on_face, y: 0 }, on_face]
  across = @spot(model, corner).x
  is_hidden = piece.side.any(
    point => point.y > corner.y and (point.x > corner.x) != (@spot(model, point).x > across)
  )

  if not is_hidden { line.push(Point { ..corner, z: corner.z - to_face }) }
  svg_path.open(line.map(point => @spot(model, point)))
}

// The light comes from off the bow.
fn shade(from: Point, to: Point) -> Int {
  facing = F64(from.y - to.y).atan2(F64(to.x - from.x))
  ((facing.sin() + 1.0) / 2.0 * F64(shades)).to_int_clamped(0, shades - 1)
}
