// A picture of the model on its board, which can be turned and built up a layer at a time.
import ./camera { Camera }
import ./hull { Point }
import ./kit { Kit }
import ./model { Model, Template }
import ./svg_path

const degrees_per_pixel = 0.25
const degrees_per_key = 5.0

// A layer's colors. A dark line would be lost on dark red, so a joint there is pale.
table Coat | top: Literal | underside: Literal | rim: Literal | seam: Literal | joint: Literal {
  bare     | "#e6c99b"    | "#7a5730"          | "#6b4c27"    | "#4a3218"     | "#24160a"
  red      | "#a83434"    | "#771c1c"          | "#2e0606"    | "#1c0303"     | "#f6dcc8"
}

// The hue, saturation and lightness of an edge.
fn Coat.edge(self, shade: Int) -> (Int, Int, Int) {
  match self {
    :bare => (33, 44, 33 + 3 * shade)
    :red => (0, 64, 28 + shade)
  }
}

// The layers from 1 to `painted` are her bottom.
pub view Stack(kit: Kit, painted: Int) {
  // This is none for the finished model, so that it stays whole if it gains layers.
  var stop_at: Int? = none
  live count = kit.model.templates.size
  live glued = min(@stop_at else @count, @count)

  <div class="stack-picture">
    <Turntable kit={kit} glued={@glued} painted={painted}/>
    <div class="dial">
      <label for="glued">"Layers glued"</label>
      <input
        type="range"
        id="glued"
        min="1"
        max={@count}
        value={@glued}
        on.input={@stop_at = if value < @count { value } else { none }}
      />
      <span class="reading">"{@glued} of {@count}"</span>
    </div>
    <p class="hint">"Drag the model to turn it."</p>
  </div>
}

view Turntable(kit: Kit, glued: Int, painted: Int) {
  var camera = Camera {}
  var is_held = false
  live length = kit.model.scale.to_mm(kit.model.hull.length)

  <svg
    class="turntable"
    viewBox="{-0.62 * @length} {-0.33 * @length} {1.24 * @length} {0.66 * @length}"
    role="img"
    aria-label="The cardboard model, which the arrow keys turn"
    tabindex="0"
    stroke-linejoin="round"
    on.pointerdown={@is_held = event.button == 0}
    on.pointermove={
      if @is_held {
        @camera.swing(event.dx * degrees_per_pixel, event.dy * degrees_per_pixel)
      }
    }
    on.pointerup={@is_held = false}
    on.pointercancel={@is_held = false}
    on.keydown.left.prevent={@camera.swing(-degrees_per_key, 0.0)}
    on.keydown.right.prevent={@camera.swing(degrees_per_key, 0.0)}
    on.keydown.up.prevent={@camera.swing(0.0, -degrees_per_key)}
    on.keydown.down.prevent={@camera.swing(0.0, degrees_per_key)}
  >
    <Board model={kit.model} camera={@camera}/>

    // The layers that are farther from the eye are painted first.
    layers = kit.model.templates.filter(template => template.number <= glued)
    for template in (if @camera.tilt >= 0.0 { layers } else { layers.reversed() }) {
      coat = if template.number <= painted { Coat.red } else { Coat.bare }
      <Layer kit={kit} template={template} coat={coat} camera={@camera}/>
    }
  </svg>
}

view Board(model: Model, camera: Camera) {
  margin = model.hull.length / 16
  (right, top) = (model.hull.length + margin, model.hull.height() + margin)
  corners = [(-margin, -margin), (right, -margin), (right, top), (-margin, top)]
  front = corners.map(((x, z)) => camera.spot(model, Point { x, y: 0, z }))
  back = corners.map(((x, z)) => camera.spot(model, Point { x, y: -margin / 4, z }))

  for from in 0..4 {
    to = (from + 1) % 4
    <path d={svg_path.closed([front[from], front[to], back[to], back[from]])} fill="#162622"/>
  }
  <path d={svg_path.closed(front)} fill="#2c4a43"/>
}

view Layer(kit: Kit, template: Template, coat: Coat, camera: Camera) {
  model = kit.model

  <g class="layer" data-layer={template.number} stroke-width={F64(model.stock.length_cm) / 80.0}>
    for index, piece in template.pieces key index {
      slab = camera.slab(model, piece.border())
      <path
        d={slab.seam}
        fill="none"
        stroke={coat.seam}
        stroke-width={F64(model.stock.length_cm) / 28.0}
      />
      for shade, edge in slab.edges if not edge.is_empty() key shade {
        (hue, saturation, lightness) = coat.edge(shade)
        <path
          class="edge"
          d={edge}
          fill="hsl({hue} {saturation}% {lightness}%)"
          stroke="hsl({hue} {saturation}% {lightness}%)"
        />
      }
      <path
        class="face"
        d={slab.face}
        fill={if camera.tilt >= 0.0 { coat.top } else { coat.underside }}
        stroke={coat.rim}
      />
      for at, part in kit.layer(template.number).pieces[index].parts if at > 0 key at {
        <path
          class="joint"
          d={camera.joint(model, piece, part.aft_end())}
          fill="none"
          stroke={coat.joint}
        />
      }
    }
  </g>
}
