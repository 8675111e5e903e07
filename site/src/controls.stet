// The sliders that shape and load the boat.
import ./design { Dial, Kilograms, heaviest_kg, lightest_kg }
import ./figures
import ./finish { Finish }
import ./fleet { Boat }
import ./name_field { NameField }
import ./office
import ./weight

pub view Controls() {
  <div class="controls">
    <FleetSlider/>
    <Load/>
    <section aria-label="Shape">
      <h2>"Shape"</h2>
      for dial in Dial.all { <DialSlider dial={dial}/> }
    </section>
    <Lettering/>
    <p class="muted"><small>"Your browser’s Back button undoes a change."</small></p>
  </div>
}

view FleetSlider() {
  <section>
    <h2><label for="fleet">"Tug to yacht"</label></h2>
    <input
      type="range"
      id="fleet"
      max={fleet.last_position}
      value={fleet.nearest_position(office.design)}
      on.input={office.slide_to(value)}
    />
    <div class="boats">
      for boat in Boat.all {
        <button
          class="ghost small"
          aria-pressed={office.design == fleet.design_of(boat)}
          on.click={office.slide_to(boat.position())}
        >
          {boat.label}
        </button>
      }
    </div>
  </section>
}

view Load() {
  live capacity: Kilograms = office.plan.buoyancy.capacity().clamp(lightest_kg, heaviest_kg)
  live safe_percent = F64(weight.nearest_notch(@capacity)) * 100.0 / F64(weight.last_notch)

  <section class="load">
    <h2><label for="weight">"Weight"</label></h2>
    <WeightField/>
    <input
      type="range"
      id="weight"
      max={weight.last_notch}
      value={weight.nearest_notch(office.design.weight)}
      aria-valuetext={figures.tonnes(office.design.weight)}
      on.input={office.set_weight(weight.at_notch(value))}
    />
    <div class="limit" aria-hidden="true"><div style.width="{@safe_percent}%"></div></div>
    <p class="verdict" class.swamped={office.plan.flotation is :swamped} role="status">
      {figures.verdict(office.plan)}
    </p>
  </section>
}

view WeightField() {
  // What was typed and couldn't be used. It stays to be corrected, until the boat next changes.
  var refused: Text? = none

  task forget_refusal {
    restart on office.design

    @refused = none
  }

  fn enter(text: Str) {
    @refused = none
    if weight.parse(text) is some(kilograms) {
      office.set_weight(kilograms)
    } else {
      @refused = text
    }
  }

  <div class="input">
    <input
      inputmode="decimal"
      aria-label="Weight in tonnes"
      aria-invalid={@refused is not none}
      value={@refused else "{F64(office.design.weight) / 1000.0}"}
      on.change={enter(value)}
    />
    <span>"tonnes"</span>
  </div>
  if @refused is not none {
    <p role="alert">
      "Type a number from {lightest_kg / 1000} to {heaviest_kg / 1000}, such as 12.5 or 1200."
    </p>
  }
}

view DialSlider(dial: Dial) {
  reading = figures.reading(office.plan, dial)

  <div class="dial">
    <label for="dial-{dial.name}">{dial.label}</label>
    <input
      type="range"
      id="dial-{dial.name}"
      value={office.design.setting(dial)}
      aria-valuetext="{reading}, {office.design.setting(dial)}%"
      on.input={office.set_dial(dial, value)}
    />
    <span class="reading">{reading}</span>
  </div>
}

view Lettering() {
  <section class="lettering">
    <NameField/>
    <span aria-hidden="true">"Paper"</span>
    <div class="segmented" role="group" aria-label="Paper">
      for finish in Finish.all {
        <button
          class="small"
          aria-pressed={office.commission.finish == finish}
          on.click={office.set_finish(finish)}
        >
          {finish.label}
        </button>
      }
    </div>
  </section>
}
