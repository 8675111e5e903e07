// The tab for the framed plan, where it can be enlarged and a crossing followed through its views.
import extra/zoomable { Zoomable }
import ./crossing { Crossing }
import ./finish { Finish, inks }
import ./layout { Aspect, Layout, sheet_height, sheet_width }
import ./office
import ./outline { Spot }
import ./plan { Plan }
import ./sheet { Sheet }

pub view Gallery() {
  var pointer: Spot? = none
  live layout = Layout(office.plan.lines.hull)
  live crossings = crossing.all_in(office.plan)
  live picked = crossing.nearest(@crossings, @layout, try @pointer)

  fn aim(event: PointerEvent) {
    scale = sheet_width / event.width
    @pointer = Spot { x: event.x * scale, y: event.y * scale }
  }

  <div class="gallery">
    <Zoomable label="The framed plan">
      <div class="picture">
        <Sheet plan={office.plan} name={office.title} finish={office.commission.finish}/>

        // A finger leaves as soon as it lifts, so what it picked stays until the next touch.
        <svg
          class="glass"
          viewBox="0 0 {sheet_width} {sheet_height}"
          aria-hidden="true"
          on.pointerdown={aim(event)}
          on.pointermove={aim(event)}
          on.pointerleave={if not event.touch { @pointer = none }}
        >
          if @picked is some(picked) {
            <Highlight
              plan={office.plan}
              layout={@layout}
              picked={picked}
              finish={office.commission.finish}
            />
          }
        </svg>
      </div>
    </Zoomable>
    <p class="hint">
      {
        @picked?.describe(office.plan)
          else "Point at any crossing of two lines to find it in all three views."
      }
    </p>
  </div>
}

view Highlight(plan: Plan, layout: Layout, picked: Crossing, finish: Finish) {
  spots = [Aspect.half_breadth, :profile, :body].map(aspect => layout.spot(aspect, picked.point))

  <g fill="none" stroke-linecap="round" stroke-linejoin="round" pointer-events="none">
    for index in picked.slices {
      paths = Aspect.all.map(aspect => layout.slice_path(aspect, plan.lines.slices[index]))
      <path d={paths.join("")} stroke={finish.color_of(plan.names[index])} stroke-width="3.5"/>
    }
    <path
      d={outline.open(spots)}
      stroke={inks(finish).alarm}
      stroke-width="1.5"
      stroke-dasharray="2 6"
    />
    for index, spot in spots key index {
      <circle
        cx={spot.x}
        cy={spot.y}
        r="6"
        fill={inks(finish).alarm}
        stroke={finish.paper}
        stroke-width="2"
      />
    }
  </g>
}
