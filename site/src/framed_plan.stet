// The framed plan. It uses no style sheet, so that it looks the same when it's saved as a file.
// Its class is `sheet`, as in the files that people have saved, but it's no sheet of templates.
import ./figures { tonnes }
import ./finish { Finish, inks }
import ./fleet
import ./hull { meter }
import ./layout { Aspect, Layout, plan_height, plan_width }
import ./plan { Name, Plan }
import ./three_views { ThreeViews }

const middle = plan_width / 2.0
const frame_width = 26.0
const mat_width = 34.0
const full_name_size = 54

// This leaves a name a little space at each end, inside the ruled border.
const name_room = 1300

pub view FramedPlan(plan: Plan, name: Str, finish: Finish) {
  layout = Layout(plan.lines.hull)
  state = if plan.flotation is :swamped { "swamped" } else { "afloat" }

  <svg
    xmlns="http://www.w3.org/2000/svg"
    class="sheet"
    viewBox="0 0 {plan_width} {plan_height}"
    role="img"
    aria-label="The profile, half breadth and body plan of {name}, {state}"
    font-family="'Iowan Old Style', 'Palatino Linotype', Palatino, 'Liberation Serif', serif"
    fill={finish.ink}
  >
    <Frame finish={finish}/>
    <Heading plan={plan} name={name}/>
    <ThreeViews plan={plan} layout={layout} finish={finish}/>
    <Captions layout={layout}/>
    <Key plan={plan} layout={layout} finish={finish}/>
    <ScaleBar layout={layout} finish={finish}/>
    <Particulars plan={plan} finish={finish}/>
    if plan.flotation is :swamped {
      <SwampedStamp plan={plan} layout={layout} finish={finish}/>
    }
  </svg>
}

view Frame(finish: Finish) {
  (width, height, rail) = (plan_width, plan_height, frame_width)
  inside_mat = frame_width + mat_width

  <g fill={finish.frame}><Inset by={0.0}/></g>

  // The light comes from above, so each of the four mitered rails has its own shade.
  <path d="M0 0H{width}l{-rail} {rail}H{rail}Z" fill="#fff" opacity="0.14"/>
  <path d="M0 0V{height}l{rail} {-rail}V{rail}Z" fill="#fff" opacity="0.04"/>
  <path d="M{width} 0V{height}l{-rail} {-rail}V{rail}Z" fill="#000" opacity="0.1"/>
  <path d="M0 {height}H{width}l{-rail} {-rail}H{rail}Z" fill="#000" opacity="0.24"/>
  <g fill="none" stroke="#fff" stroke-width="3" opacity="0.1"><Inset by={6.0}/></g>
  <g fill="none" stroke="#000" stroke-width="4" opacity="0.2"><Inset by={19.0}/></g>
  <g fill={finish.mat} stroke="#c9a85c" stroke-width="3"><Inset by={rail}/></g>
  <g fill="none" stroke="#000" stroke-width="5" opacity="0.14"><Inset by={rail + 4.0}/></g>
  <g fill={finish.background} stroke="#d9d3c2" stroke-width="4"><Inset by={inside_mat}/></g>
  <g fill="none" stroke={finish.ink} stroke-width="1.8"><Inset by={inside_mat + 18.0}/></g>
  <g fill="none" stroke={finish.ink} stroke-width="0.6"><Inset by={inside_mat + 23.0}/></g>
}

view Inset(by: F64) {
  <rect x={by} y={by} width={plan_width - 2.0 * by} height={plan_height - 2.0 * by}/>
}

view Heading(plan: Plan, name: Str) {
  kind = fleet.nearest_boat(plan.design).label.upper_ascii()

  <g text-anchor="middle">
    <text class="boat-name" x={middle} y="162" font-size={name_size(name)} font-style="italic">
      {name}
    </text>
    <text class="boat-kind" x={middle} y="202" font-size="16" letter-spacing="6">
      "THE LINES OF A {kind}"
    </text>
  </g>
}

// Widths depend on the reader's fonts, so this allows an em for each ASCII character, which is
// enough for a W, and 1.4 for any other, which is enough for an emoji.
fn name_size(name: Str) -> Int {
  var tenths_of_em = 0
  for letter in name.chars {
    tenths_of_em += if letter <= '~' { 10 } else { 14 }
  }

  if tenths_of_em * full_name_size <= 10 * name_room { return full_name_size }
  10 * name_room / tenths_of_em
}

view Captions(layout: Layout) {
  amidships = layout.stern_x + layout.size(layout.hull.length) / 2.0

  <g text-anchor="middle" font-size="20" font-style="italic">
    for aspect in Aspect.all {
      <text
        x={if aspect is :body { layout.center_x } else { amidships }}
        y={if aspect is :half_breadth { layout.center_y + 30.0 } else { layout.keel_y + 48.0 }}
      >
        {aspect.title}
      </text>
    }
  </g>
}

const key_rows: List<(Name, Text)> = [
  (:station(1), "Stations, cut across"),
  (:level(1), "Levels, cut flat"),
  (:buttock(1), "Buttocks, cut along"),
  (:waterline, "Waterline"),
]

view Key(plan: Plan, layout: Layout, finish: Finish) {
  left = layout.center_x - 78.0
  top = layout.center_y - layout.size(layout.hull.half_beam()) / 2.0 - 30.0

  <g class="key" font-size="15">
    for row, (name, words) in key_rows if plan.names.has(name) key row {
      y = top + 23.0 * F64(row)
      <path d="M{left} {y}h26" stroke={finish.color_of(name)} stroke-width="2"/>
      <text x={left + 36.0} y={y + 5.0}>{words}</text>
    }
  </g>
}

view ScaleBar(layout: Layout, finish: Finish) {
  count = layout.hull.length / meter / 3
  step = layout.size(meter)
  left = middle - step * F64(count) / 2.0

  <g class="scale-bar" font-size="13" text-anchor="middle">
    for mark in 0..=count {
      x = left + step * F64(mark)
      <text x={x} y="790">
        if mark == count { "{mark} m" } else { "{mark}" }
      </text>
      if mark < count {
        shade = if mark % 2 == 0 { finish.ink } else { finish.background }
        <rect
          x={x}
          y="796"
          width={step}
          height="5"
          fill={shade}
          stroke={finish.ink}
          stroke-width="0.8"
        />
      }
    }
  </g>
}

view Particulars(plan: Plan, finish: Finish) {
  <path d="M140 826H1360" stroke={finish.ink} stroke-width="0.6"/>
  <g class="particulars" text-anchor="middle">
    for column, figure in figures.particulars(plan) {
      x = middle + 200.0 * (F64(column) - 2.5)
      <text x={x} y="856" font-size="13" letter-spacing="3">{figure.label.upper_ascii()}</text>
      <text x={x} y="888" font-size="27">{figure.value}</text>
    }
  </g>
}

view SwampedStamp(plan: Plan, layout: Layout, finish: Finish) {
  x = layout.stern_x + layout.size(layout.hull.length) / 2.0
  y = layout.keel_y - layout.size(layout.hull.depth()) * 0.7
  alarm = inks(finish).alarm

  <g class="stamp" transform="translate({x} {y}) rotate(-7)" fill={alarm} text-anchor="middle">
    <rect
      x="-215"
      y="-58"
      width="430"
      height="116"
      rx="10"
      fill={finish.background}
      fill-opacity="0.8"
      stroke={alarm}
      stroke-width="5"
    />
    <text y="8" font-size="58" font-weight="bold" letter-spacing="8">"SWAMPED"</text>
    <text y="39" font-size="20">
      "She can weigh no more than {tonnes(plan.buoyancy.capacity())}"
    </text>
  </g>
}
