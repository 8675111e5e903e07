// One sheet of templates, drawn in millimeters.
import ./hull { Point }
import ./kit { Kit }
import ./labels { LabelPlace, LabeledPart, Tab, tab_height_mm }
import ./model { Model }
import ./paging { RowPlace, Row }
import ./paint { Waterline }
import ./paper { number_margin }
import ./piece { Part }
import ./printed_page { PrintedPage, ink }
import ./scale { tenths_as_mm }
import ./svg_path { Spot }

const mark_color = "#b3201a"

// The black lines are all drawn with one pen.
const line_width = 0.3
const pen_tip = "round"
const dotted = "0 0.6"

pub view TemplateSheet(
  kit: Kit,
  rows: [Row],
  places: [RowPlace],
  sheet: Int,
  name: Str,
  waterline: Waterline?,
) {
  model = kit.model
  paper = kit.paper
  count = paging.sheet_count(places)

  <PrintedPage
    class="template-sheet"
    paper={paper}
    description="Templates, sheet {sheet} of {count}"
  >
    <text x="2" y="5" font-size="4.5" font-weight="bold">"{name}, sheet {sheet} of {count}"</text>
    <text x="2" y="10" font-size="3.2">
      "For {tenths_as_mm(model.stock.thickness_tenths)} mm cardboard. Layer 1 is the keel. "
      "Stack face up, with the straight edges and the solid red lines together."
    </text>
    if waterline is some(afloat) {
      <text class="paint" x="2" y="13.8" font-size="3.2">{afloat.words()}</text>
    }
    <path
      class="ruler"
      fill="none"
      stroke={ink}
      stroke-width={line_width}
      d="M{paper.width - 52} 8v2h50v-2"
    />
    <text x={paper.width - 27} y="8" font-size="3.2" text-anchor="middle">
      "This should measure 50 mm"
    </text>
    for index, place in places if place.sheet == sheet key index {
      row = rows[index]
      <g
        class="template"
        data-number={row.number}
        transform="translate({F64(number_margin) - model.scale.to_mm(row.start)} {place.top + row.headroom()})"
      >
        <RowShape model={model} row={row}/>
      </g>
    }
  </PrintedPage>
}

view RowShape(model: Model, row: Row) {
  marks = model.red_marks(row.number)

  <text
    class="layer-number"
    x={model.scale.to_mm(row.start) - 4.0}
    y="4.5"
    font-size="6"
    font-weight="bold"
    text-anchor="end"
  >
    "{row.number}"
  </text>
  for index, labeled in row.parts key index { <PartShape model={model} labeled={labeled}/> }
  <g fill="none" stroke={mark_color} stroke-width="0.25">
    <path class="middle-mark" d={mark(model, row.parts, marks.middle)}/>
    for x in marks.square_ends {
      line = mark(model, row.parts, x)
      if not line.is_empty() {
        <path class="end-mark" d={line} stroke-dasharray="1.2 0.8"/>
      }
    }
  </g>
}

// The classes here and in LabeledTab are saved in downloads, so they keep their older words.
view PartShape(model: Model, labeled: LabeledPart) {
  <path
    class="piece"
    fill="#f8f0e0"
    stroke={ink}
    stroke-linejoin={pen_tip}
    d={svg_path.closed(cutting_line(model, labeled.part, labeled.place))}
    stroke-width={line_width}
  />
  match labeled.place {
    :in_box(box) => <Label
      text={labeled.label}
      x={model.scale.to_mm(box.from + box.to) / 2.0}
      y={model.scale.to_mm(box.breadth) / 2.0}
      size={tenths_as_mm(box.type_tenths)}
    />
    :on_tab(tab) => <LabeledTab model={model} tab={tab} label={labeled.label}/>
  }
}

// A part and its tab are cut out as one, so this doesn't pass between them.
fn cutting_line(model: Model, part: Part, place: LabelPlace) -> List<Spot> {
  round_part = part.border().map(point => spot(model, point))
  :on_tab(tab) = place else return round_part
  (left, right, top) = (model.scale.to_mm(tab.from), model.scale.to_mm(tab.to), -F64(tab_height_mm))
  round_part + [(right, 0.0), (right, top), (left, top), (left, 0.0)].map(((x, y)) => Spot { x, y })
}

// The line to snip along is of round dots, so that even in black and white it's unlike a red mark.
view LabeledTab(model: Model, tab: Tab, label: Str) {
  (left, right, height) =
    (model.scale.to_mm(tab.from), model.scale.to_mm(tab.to), F64(tab_height_mm))

  // The shading stops short of the cutting line, so as not to cover it.
  <rect
    class="number-tab"
    x={left + line_width / 2.0}
    y={line_width / 2.0 - height}
    width={right - left - line_width}
    height={height - line_width}
    fill="#d3d7dc"
  />
  <line
    class="snip"
    stroke={ink}
    stroke-linecap={pen_tip}
    stroke-dasharray={dotted}
    x1={left}
    x2={right}
    stroke-width={line_width}
  />
  <Label text={label} x={(left + right) / 2.0} y={-height / 2.0} size={4.0}/>
}

// `x` and `y` are the middle of the text.
view Label(text: Str, x: F64, y: F64, size: F64) {
  <text x={x} y={y + size * 0.35} font-size={size} text-anchor="middle">{text}</text>
}

fn spot(model: Model, point: Point) -> Spot {
  Spot { x: model.scale.to_mm(point.x), y: model.scale.to_mm(point.y) }
}

// A line across the part that spans `x`, if one does.
fn mark(model: Model, parts: [LabeledPart], x: Int) -> Text {
  labeled = parts.first_where(it => it.part.spans(x)) else return ""
  z = labeled.part.aft_end().z
  side = Point { x, y: model.hull.half_breadth(x, z), z }
  svg_path.open([spot(model, Point { ..side, y: 0 }), spot(model, side)])
}
