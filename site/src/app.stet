import ./fleet { Position }
import ./plan { Plan }
import ./sheet { Sheet }

var position: Position = 0

live plan = Plan(fleet.design_at(@position))

view Page() {
  <main>
    <input type="range" aria-label="Tug to yacht" max={fleet.last_position} value={edit @position}/>
    <Sheet plan={@plan} name="Marigold" finish={:parchment}/>
  </main>
}
