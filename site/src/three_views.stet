// Draws the profile, the half breadth and the body plan.
import ./finish { Finish, inks }
import ./hull { Point, millimeter }
import ./layout { Aspect, Layout, shows_curve }
import ./plan { Plan, station_spaces }

pub view ThreeViews(plan: Plan, layout: Layout, finish: Finish) {
  if plan.flotation is :afloat(draft) {
    <Sea
      layout={layout}
      surface_y={layout.keel_y - layout.size(draft * millimeter)}
      finish={finish}
    />
  }
  for aspect in Aspect.all {
    <g data-view={aspect.name} fill="none" stroke-linejoin="round" stroke-linecap="round">
      <path d={topsides(plan, layout, aspect)} fill={inks(finish).topsides}/>
      <path class="wetted" d={wetted(plan, layout, aspect)} fill={inks(finish).bottom}/>
      for index, slice in plan.lines.slices key index {
        name = plan.names[index]
        is_bold = name is :centerline | :waterline
        is_curve = shows_curve(aspect, slice.plane)
        <path
          data-slice={name.label()}
          d={layout.slice_path(aspect, slice)}
          stroke={finish.color_of(name)}
          stroke-width={if is_bold { 2.0 } else if is_curve { 1.15 } else { 0.6 }}
          opacity={if is_bold or is_curve { 1.0 } else { 0.6 }}
        />
      }
      <path d={layout.deck_path(aspect, plan.deck_edge)} stroke={finish.ink} stroke-width="2"/>
    </g>
  }
  <Numbers plan={plan} layout={layout} finish={finish}/>
}

view Sea(layout: Layout, surface_y: F64, finish: Finish) {
  water = inks(finish).water
  left = layout.stern_x - 36.0
  width = layout.center_x + layout.size(layout.hull.half_beam()) + 36.0 - left

  <g class="sea">
    <linearGradient id="sea" x2="0" y2="1">
      <stop offset="0" stop-color={water} stop-opacity="0.26"/>
      <stop offset="1" stop-color={water} stop-opacity="0"/>
    </linearGradient>
    <rect
      x={left}
      y={surface_y}
      width={width}
      height={layout.keel_y + 24.0 - surface_y}
      fill="url(#sea)"
    />

    // The surface has a gap where it would strike through a level's number.
    <path d="M{left} {surface_y}H{past_bow(layout) - 12.0}m24 0H{left + width}" stroke={water}/>
  </g>
}

// Each slice has its number in the gap between the two views in which it's a straight line.
view Numbers(plan: Plan, layout: Layout, finish: Finish) {
  <g font-size="13" text-anchor="middle">
    for index, slice in plan.lines.slices key index {
      color = finish.color_of(plan.names[index])
      match (plan.names[index], slice.plane) {
        (:station(number), :station(x)) => <text
          x={layout.stern_x + layout.size(x)}
          y={layout.keel_y + 20.0}
          fill={color}
        >
          "{number}"
        </text>
        (:level(number), :level(z)) => <text
          x={past_bow(layout)}
          y={layout.keel_y - layout.size(z) + 4.0}
          fill={color}
        >
          "{number}"
        </text>
        (:buttock(number), :buttock(y)) => <text
          x={past_bow(layout)}
          y={layout.center_y - layout.size(y) + 4.0}
          fill={color}
        >
          "{number}"
        </text>
        else => {}
      }
    }
  </g>
}

fn past_bow(layout: Layout) -> F64 { layout.stern_x + layout.size(layout.hull.length) + 35.0 }

// The stations on either side of the widest point, which give the body plan its outline.
const fore_station = station_spaces / 2
const aft_station = fore_station + 1

fn topsides(plan: Plan, layout: Layout, aspect: Aspect) -> Text {
  edge = plan.deck_edge
  split = edge.partition_point(point => point.x < layout.hull.widest_x())
  match aspect {
    :profile => layout.shape(aspect, plan.points_of(:centerline) + edge.reversed())
    :half_breadth => layout.shape(aspect, edge)
    :body => {
      fore = plan.points_of(:station(fore_station)) + edge[split..]
      aft = plan.points_of(:station(aft_station)) + edge[..split].reversed()
      layout.shape(aspect, fore) + layout.shape(aspect, aft)
    }
  }
}

// The part of a view that's under water.
fn wetted(plan: Plan, layout: Layout, aspect: Aspect) -> Text {
  :afloat(draft) = plan.flotation else return ""
  outline: List<Point> = match aspect {
    :profile => plan.points_of(:centerline)
    :half_breadth => plan.points_of(:waterline)
    :body =>
      plan.points_of(:station(aft_station)).reversed() + plan.points_of(:station(fore_station))
  }

  layout.shape(aspect, outline.filter(point => point.z <= draft * millimeter))
}
