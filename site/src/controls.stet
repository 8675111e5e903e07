// The sliders that shape and load the boat.
import browser
import ./commission { longest_name }
import ./design { Dial, Kilograms, heaviest_kg, lightest_kg }
import ./figures
import ./finish { Finish }
import ./fleet { Boat }
import ./office
import ./weight

pub view Controls() {
  <div class="controls">
    <FleetSlider/>
    <Load/>
    <section aria-label="Shape">
      <h2>"Shape"</h2>
      for dial in Dial.all { <DialSlider dial={dial}/> }
    </section>
    <Lettering/>
    <p class="muted"><small>"Your browser’s Back button undoes a change."</small></p>
  </div>
}

view FleetSlider() {
  <section>
    <h2><label for="fleet">"Tug to yacht"</label></h2>
    <input
      type="range"
      id="fleet"
      max={fleet.last_position}
      value={fleet.nearest_position(office.design)}
      on.input={office.slide_to(value)}
    />
    <div class="boats">
      for boat in Boat.all {
        <button
          class="ghost small"
          aria-pressed={office.design == fleet.design_of(boat)}
          on.click={office.slide_to(boat.position())}
        >
          {boat.label}
        </button>
      }
    </div>
  </section>
}

view Load() {
  live capacity: Kilograms = office.plan.buoyancy.capacity().clamp(lightest_kg, heaviest_kg)
  live safe_percent = F64(weight.nearest_notch(@capacity)) * 100.0 / F64(weight.last_notch)

  <section class="load">
    <h2><label for="weight">"Weight"</label></h2>
    <WeightField/>
    <input
      type="range"
      id="weight"
      max={weight.last_notch}
      value={weight.nearest_notch(office.design.weight)}
      aria-valuetext={figures.tonnes(office.design.weight)}
      on.input={office.set_weight(weight.at_notch(value))}
    />
    <div class="limit" aria-hidden="true"><div style.width="{@safe_percent}%"></div></div>
    <p class="verdict" class.swamped={office.plan.flotation is :swamped} role="status">
      {figures.verdict(office.plan)}
    </p>
  </section>
}

view WeightField() {
  // What was typed and couldn't be used. It stays to be corrected, until the boat next changes.
  var refused: Text? = none

  task forget_refusal {
    restart on office.design

    @refused = none
  }

  fn enter(text: Str) {
    @refused = none
    if weight.parse(text) is some(kilograms) {
      office.set_weight(kilograms)
    } else {
      @refused = text
    }
  }

  <div class="input">
    <input
      inputmode="decimal"
      aria-label="Weight in tonnes"
      aria-invalid={@refused is not none}
      value={@refused else "{F64(office.design.weight) / 1000.0}"}
      on.change={enter(value)}
    />
    <span>"tonnes"</span>
  </div>
  if @refused is not none {
    <p role="alert">
      "Type a number from {lightest_kg / 1000} to {heaviest_kg / 1000}, such as 12.5 or 1200."
    </p>
  }
}

view DialSlider(dial: Dial) {
  reading = figures.reading(office.plan, dial)

  <div class="dial">
    <label for="dial-{dial.name}">{dial.label}</label>
    <input
      type="range"
      id="dial-{dial.name}"
      value={office.design.setting(dial)}
      aria-valuetext="{reading}, {office.design.setting(dial)}%"
      on.input={office.set_dial(dial, value)}
    />
    <span class="reading">{reading}</span>
  </div>
}

view Lettering() {
  <section class="lettering">
    <NameField/>
    <span aria-hidden="true">"Paper"</span>
    <div class="segmented" role="group" aria-label="Paper">
      for finish in Finish.all {
        <button
          class="small"
          aria-pressed={office.commission.finish == finish}
          on.click={office.set_finish(finish)}
        >
          {finish.label}
        </button>
      }
    </div>
  </section>
}

view NameField() {
  <label for="name">"Name"</label>
  <input
    id="name"
    autocomplete="off"
    value={office.commission.name}
    on.beforeinput={make_room(event.handle, input_event(event.handle)?.data)}
    on.paste={make_room(event.handle, event.text)}
    on.input={enter_name(value, event.handle)}
  />
}

// The browser does the refusing and cutting, which keeps the caret, Undo and input methods right.
// But its limit is in UTF-16 units, of which 🚤 has two, so that's worked out for each edit.
fn make_room(handle: EventHandle, coming: Str?) {
  field = browser.event_of(handle)?.target?.as<HTMLInputElement>()
    else panic("a name is typed in a field")

  // An edit that brings no text, such as Undo, may restore any name.
  added = coming else {
    field.max_length = 2 * longest_name
    return
  }

  (some(from), some(to)) =
    (field.selection_start, field.selection_end) else panic("a text field has a selection")
  kept =
    String.slice(field.value, 0, from) + String.slice(field.value, to, field.value.utf16_size())

  // The field turns a line break into one space.
  fitting = "{kept}{added.replace("\r\n", " ")}".first_chars(longest_name)
  field.max_length = longest_name + fitting.utf16_size() - fitting.char_count()
}

// An input method's draft may run over, and is cut once it's done. If it were saved before then,
// the end of the name would be cut instead.
fn enter_name(name: Str, handle: EventHandle) {
  if name.char_count() > longest_name and input_event(handle)?.is_composing == true { return }
  office.set_name(name)
}

fn input_event(handle: EventHandle) -> InputEvent? { browser.event_of(handle)?.as<InputEvent>() }
