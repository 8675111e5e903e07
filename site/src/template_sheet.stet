// One sheet of templates, drawn in millimeters.
import ./hull { Point }
import ./model { Model, border, widest_point }
import ./outline { Spot }
import ./paging { Place, number_margin }

const mark_color = "#b3201a"

pub view TemplateSheet(model: Model, places: [Place], sheet: Int, name: Str) {
  paper = paging.paper_for(model.stock)
  count = paging.sheet_count(places)

  <svg
    class="template-sheet"
    viewBox="0 0 {paper.width} {paper.height}"
    width={paper.width}
    height={paper.height}
    role="img"
    aria-label="Templates, sheet {sheet} of {count}"
    font-family="Helvetica, Arial, sans-serif"
    fill="#1c1a17"
  >
    <text x="2" y="5" font-size="4.5" font-weight="bold">"{name}, sheet {sheet} of {count}"</text>
    <text x="2" y="10" font-size="3.2">
      "For {F64(model.stock.thickness) / 10.0} mm cardboard. Layer 1 is the keel. "
      "Stack face up, with the straight edges and the red lines together."
    </text>
    <path
      class="ruler"
      d="M{paper.width - 52} 8v2h50v-2"
      fill="none"
      stroke="#1c1a17"
      stroke-width="0.3"
    />
    <text x={paper.width - 27} y="8" font-size="3.2" text-anchor="middle">
      "This should measure 50 mm"
    </text>
    for index, place in places if place.sheet == sheet key index {
      <g
        class="template"
        data-number={model.templates[index].number}
        transform="translate({number_margin} {place.top})"
      >
        <TemplateShape model={model} index={index}/>
      </g>
    }
  </svg>
}

view TemplateShape(model: Model, index: Int) {
  template = model.templates.get(index) else return

  <text class="layer-number" x="-4" y="4.5" font-size="6" font-weight="bold" text-anchor="end">
    "{template.number}"
  </text>
  for part, piece in template.pieces key part {
    <path
      class="piece"
      d={outline.closed(border(piece).map(point => spot(model, point)))}
      fill="#f8f0e0"
      stroke="#1c1a17"
      stroke-width="0.3"
      stroke-linejoin="round"
    />
    <PieceNumber model={model} piece={piece} number={template.number}/>
  }
  <g fill="none" stroke={mark_color} stroke-width="0.25">
    <path class="middle-mark" d={mark(model, template.pieces, model.hull.length / 2)}/>
    if model.templates.get(index + 1) is some(above) {
      for end in above.square_ends() key end.x {
        <path class="end-mark" d={mark(model, template.pieces, end.x)} stroke-dasharray="1.2 0.8"/>
      }
    }
  </g>
}

// The number is repeated on the piece if there's room, so that it's still there once that's cut
// out.
view PieceNumber(model: Model, piece: [Point], number: Int) {
  (first, last) = (piece[0].x, piece[piece.size - 1].x)
  x = (4 * widest_point(piece).x + 2 * first + last) / 7
  room = model.on_model(model.hull.half_breadth(x, piece[0].z))

  if room >= 2.0 and model.on_model(last - first) >= 20.0 {
    size = min(room * 0.8, 4.5)
    <text x={model.on_model(x)} y={room / 2.0 + size * 0.35} font-size={size} text-anchor="middle">
      "{number}"
    </text>
  }
}

fn spot(model: Model, point: Point) -> Spot {
  Spot { x: model.on_model(point.x), y: model.on_model(point.y) }
}

// A line across the piece that spans `x`, if one does.
fn mark(model: Model, pieces: [List<Point>], x: Int) -> Text {
  piece = pieces.first_where(points => points[0].x <= x <= points[points.size - 1].x) else return ""
  side = Point { x, y: model.hull.half_breadth(x, piece[0].z), z: piece[0].z }
  outline.open([spot(model, Point { ..side, y: 0 }), spot(model, side)])
}
