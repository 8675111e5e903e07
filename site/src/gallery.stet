// The tab for the framed plan, where it can be enlarged and a crossing followed through its views.
import text_search
import extra/zoomable { Zoomable }
import widgets/combobox
import ./crossing { Crossing }
import ./finish { Finish, inks }
import ./framed_plan { FramedPlan }
import ./layout { Aspect, Layout, plan_height, plan_width }
import ./office
import ./plan { Plan }
import ./svg_path { Spot }

pub view Gallery() {
  var pointer: Spot? = none
  var typed = ""
  live layout = Layout(office.plan.lines.hull)
  live crossings = crossing.all_in(office.plan)
  live labels = @crossings.map(place => place.label(office.plan))
  live pointed_at = crossing.nearest(@crossings, @layout, try @pointer)
  live named =
    @crossings.first_where(place => text_search.equals_no_case(place.label(office.plan), @typed))
  live picked = if @pointed_at is none { @named } else { @pointed_at }

  // A touch, or a mouse that rests on the plan, would otherwise hide what was asked for.
  fn search(text: Str) {
    @typed = text
    @pointer = none
  }

  fn aim(event: PointerEvent) {
    scale = plan_width / event.width
    @pointer = Spot { x: event.x * scale, y: event.y * scale }
  }

  <div class="gallery">
    <Zoomable label="The framed plan">
      <div class="picture">
        <FramedPlan plan={office.plan} name={office.title} finish={office.commission.finish}/>

        // A finger leaves as soon as it lifts, so what it picked stays until the next touch.
        <svg
          class="glass"
          viewBox="0 0 {plan_width} {plan_height}"
          aria-hidden="true"
          on.pointerdown={aim(event)}
          on.pointermove={aim(event)}
          on.pointerleave={if not event.touch { @pointer = none }}
        >
          if @picked is some(picked) {
            <Highlight
              plan={office.plan}
              layout={@layout}
              picked={picked}
              finish={office.commission.finish}
            />
          }
        </svg>
      </div>
    </Zoomable>
    <div class="finder">
      <combobox.Combobox
        aria-label="Find a crossing"
        placeholder="Find a crossing"
        text={@typed}
        options={@labels.filter(label => text_search.contains(label, @typed))}
        no_options="Try “station 8” or “level 3”."
        on.input={search(value)}
        on.pick={search(value)}
      >
        view row(label) { {label} }
      </combobox.Combobox>
    </div>
    <p class="hint" role="status">
      {
        @picked?.describe(office.plan)
          else "Point at a crossing of two slices, or name one, to see it in all three views."
      }
    </p>
  </div>
}

view Highlight(plan: Plan, layout: Layout, picked: Crossing, finish: Finish) {
  spots = [Aspect.half_breadth, :profile, :body].map(aspect => layout.spot(aspect, picked.point))

  <g fill="none" stroke-linecap="round" stroke-linejoin="round" pointer-events="none">
    for index in picked.slices {
      paths = Aspect.all.map(aspect => layout.slice_path(aspect, plan.lines.slices[index]))
      <path d={paths.join("")} stroke={finish.color_of(plan.names[index])} stroke-width="3.5"/>
    }
    <path
      d={svg_path.open(spots)}
      stroke={inks(finish).alarm}
      stroke-width="1.5"
      stroke-dasharray="2 6"
    />
    for index, spot in spots key index {
      <circle
        cx={spot.x}
        cy={spot.y}
        r="6"
        fill={inks(finish).alarm}
        stroke={finish.background}
        stroke-width="2"
      />
    }
  </g>
}
