// One sheet of templates, drawn in millimeters.
import ./hull { Point }
import ./model { Model, border }
import ./numbering { Label, Tab, label_for, tab_height_mm }
import ./outline { Spot }
import ./paging { Place, number_margin }

const mark_color = "#b3201a"
const cut_width = 0.3

pub view TemplateSheet(model: Model, places: [Place], sheet: Int, name: Str) {
  paper = paging.paper_for(model.stock)
  count = paging.sheet_count(places)

  <svg
    class="template-sheet"
    viewBox="0 0 {paper.width} {paper.height}"
    width={paper.width}
    height={paper.height}
    role="img"
    aria-label="Templates, sheet {sheet} of {count}"
    font-family="Helvetica, Arial, sans-serif"
    fill="#1c1a17"
  >
    <text x="2" y="5" font-size="4.5" font-weight="bold">"{name}, sheet {sheet} of {count}"</text>
    <text x="2" y="10" font-size="3.2">
      "For {F64(model.stock.thickness) / 10.0} mm cardboard. Layer 1 is the keel. "
      "Stack face up, with the straight edges and the red lines together."
    </text>
    <path
      class="ruler"
      d="M{paper.width - 52} 8v2h50v-2"
      fill="none"
      stroke="#1c1a17"
      stroke-width="0.3"
    />
    <text x={paper.width - 27} y="8" font-size="3.2" text-anchor="middle">
      "This should measure 50 mm"
    </text>
    for index, place in places if place.sheet == sheet key index {
      <g
        class="template"
        data-number={model.templates[index].number}
        transform="translate({number_margin} {place.top + paging.headroom(model, model.templates[index])})"
      >
        <TemplateShape model={model} index={index}/>
      </g>
    }
  </svg>
}

view TemplateShape(model: Model, index: Int) {
  template = model.templates.get(index) else return

  <text class="layer-number" x="-4" y="4.5" font-size="6" font-weight="bold" text-anchor="end">
    "{template.number}"
  </text>
  for part, piece in template.pieces key part {
    <Piece model={model} piece={piece} number={template.number}/>
  }
  <g fill="none" stroke={mark_color} stroke-width="0.25">
    <path class="middle-mark" d={mark(model, template.pieces, model.hull.length / 2)}/>
    if model.templates.get(index + 1) is some(above) {
      for end in above.square_ends() key end.x {
        <path class="end-mark" d={mark(model, template.pieces, end.x)} stroke-dasharray="1.2 0.8"/>
      }
    }
  </g>
}

view Piece(model: Model, piece: [Point], number: Int) {
  label = label_for(model, number, piece)

  <path
    class="piece"
    d={outline.closed(cutting_line(model, piece, label))}
    fill="#f8f0e0"
    stroke="#1c1a17"
    stroke-width={cut_width}
    stroke-linejoin="round"
  />
  match label {
    :on_piece(room) => <Number
      number={number}
      x={model.on_model(room.from + room.to) / 2.0}
      y={model.on_model(room.breadth) / 2.0}
      size={F64(room.type_size) / 10.0}
    />
    :on_tab(tab) => <NumberedTab model={model} tab={tab} number={number}/>
  }
}

// A piece and its tab are cut out as one, so this doesn't pass between them.
fn cutting_line(model: Model, piece: [Point], label: Label) -> List<Spot> {
  round_piece = border(piece).map(point => spot(model, point))
  :on_tab(tab) = label else return round_piece
  (left, right, top) = (model.on_model(tab.from), model.on_model(tab.to), -F64(tab_height_mm))
  round_piece
    + [(right, 0.0), (right, top), (left, top), (left, 0.0)].map(((x, y)) => Spot { x, y })
}

// The line to snip along is of round dots, so that even in black and white it's unlike a red mark.
view NumberedTab(model: Model, tab: Tab, number: Int) {
  (left, right, height) = (model.on_model(tab.from), model.on_model(tab.to), F64(tab_height_mm))

  // The shading stops short of the cutting line, so as not to cover it.
  <rect
    class="number-tab"
    x={left + cut_width / 2.0}
    y={cut_width / 2.0 - height}
    width={right - left - cut_width}
    height={height - cut_width}
    fill="#d3d7dc"
  />
  <line
    class="snip"
    x1={left}
    x2={right}
    stroke="#1c1a17"
    stroke-width={cut_width}
    stroke-linecap="round"
    stroke-dasharray="0 0.6"
  />
  <Number number={number} x={(left + right) / 2.0} y={-height / 2.0} size={4.0}/>
}

// `x` and `y` are the middle of the digits.
view Number(number: Int, x: F64, y: F64, size: F64) {
  <text x={x} y={y + size * 0.35} font-size={size} text-anchor="middle">"{number}"</text>
}

fn spot(model: Model, point: Point) -> Spot {
  Spot { x: model.on_model(point.x), y: model.on_model(point.y) }
}

// A line across the piece that spans `x`, if one does.
fn mark(model: Model, pieces: [List<Point>], x: Int) -> Text {
  piece = pieces.first_where(points => points[0].x <= x <= points[points.size - 1].x) else return ""
  side = Point { x, y: model.hull.half_breadth(x, piece[0].z), z: piece[0].z }
  outline.open([spot(model, Point { ..side, y: 0 }), spot(model, side)])
}
