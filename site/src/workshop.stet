// The tab for the cardboard model.
import ./directions { steps_for }
import ./kit { Kit }
import ./model { Model, longest_thin_cm, stiff_tenths }
import ./office
import ./paging
import ./paint { waterline_on }
import ./paper { Paper }
import ./scale { tenths_as_mm }
import ./stack { Stack }
import ./steps_page { StepsPage }
import ./template_sheet { TemplateSheet }

pub view Workshop() {
  live model = Model(office.plan.lines.hull, office.stock)
  live kit = Kit(@model, office.paper)
  live rows = paging.rows(@kit)
  live places = paging.places(@kit, @rows)
  live waterline = waterline_on(@model, office.plan)
  live steps = steps_for(@kit, @rows, @waterline)

  <div class="workshop">
    <Stack kit={@kit} painted={@waterline?.bottom_layers else 0}/>
    <div class="bench">
      <Materials kit={@kit} sheet_count={paging.sheet_count(@places)}/>
      <Instructions steps={@steps}/>
    </div>
    <div class="front-page paper-{@kit.paper.name}">
      <StepsPage name={office.title} steps={@steps} paper={@kit.paper}/>
    </div>
    <div class="sheets paper-{@kit.paper.name}">
      for sheet in 1..=paging.sheet_count(@places) {
        <div class="paper">
          <TemplateSheet
            kit={@kit}
            rows={@rows}
            places={@places}
            sheet={sheet}
            name={office.title}
            waterline={@waterline}
          />
        </div>
      }
    </div>
  </div>
}

view Materials(kit: Kit, sheet_count: Int) {
  model = kit.model
  stock = model.stock
  thickness = "{tenths_as_mm(stock.thickness_tenths)} mm"
  layers = model.templates.size
  height_mm = tenths_as_mm(layers * stock.thickness_tenths)

  <section>
    <h2>"Materials"</h2>
    <div class="dial">
      <label for="model-length">"Model length"</label>
      <input
        type="range"
        id="model-length"
        min="15"
        max="80"
        value={stock.length_cm}
        aria-valuetext="{stock.length_cm} cm"
        on.input={office.set_model_length(value)}
      />
      <span class="reading">"{stock.length_cm} cm"</span>
    </div>
    <div class="dial">
      <label for="cardboard">"Cardboard"</label>
      <input
        type="range"
        id="cardboard"
        min="10"
        max="60"
        value={stock.thickness_tenths}
        aria-valuetext={thickness}
        on.input={office.set_thickness(value)}
      />
      <span class="reading">{thickness}</span>
    </div>
    <div class="print-on">
      <span aria-hidden="true">"Print on"</span>
      <div class="segmented" role="group" aria-label="Print on">
        for choice in Paper.all {
          <button
            class="small"
            aria-pressed={kit.paper == choice}
            on.click={office.choose_paper(choice)}
          >
            {choice.label}
          </button>
        }
      </div>
    </div>
    <p class="stiffness muted" role="status">
      if stock.length_cm > longest_thin_cm and stock.thickness_tenths == stiff_tenths {
        "Over {longest_thin_cm} cm, the cardboard is at least {tenths_as_mm(stiff_tenths)} mm, since anything thinner would be too flimsy."
      }
    </p>
    <p class="bill">
      "{layers} layers make a stack {height_mm} mm high, at a scale of 1:{model.scale.ratio().round_to(1)}. "
      "The templates take {sheet_count.with_noun("sheet", "sheets")} of {kit.paper.label}."
    </p>
    <p class="real-length">"She comes out {model.stack_length_mm()} mm long."</p>
    if kit.has_joints() {
      <p class="part-count">"There are {kit.part_count()} parts to cut out."</p>
    }
  </section>
}

view Instructions(steps: [Text]) {
  <section>
    <h2>"To build her"</h2>
    <ol>
      for index, step in steps key index { <li>{step}</li> }
    </ol>
  </section>
}
