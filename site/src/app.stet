import ./fleet { Position }
import ./layout { Layout, sheet_height, sheet_width }
import ./plan { Plan }
import ./three_views { ThreeViews }

var position: Position = 0

live plan = Plan(fleet.design_at(@position))

view Page() {
  <main>
    <input type="range" aria-label="Tug to yacht" max={fleet.last_position} value={edit @position}/>
    <svg viewBox="0 0 {sheet_width} {sheet_height}" role="img" aria-label="The plan">
      <ThreeViews plan={@plan} layout={Layout(@plan.lines.hull)} finish={:parchment}/>
    </svg>
  </main>
}
