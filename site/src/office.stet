// The page's state, which is the boat on the drawing board. The address is its only home.
import router
import ./boat_name
import ./commission { Commission }
import ./design { Dial, Kilograms, Setting }
import ./finish { Finish }
import ./fleet { Position }
import ./model { Centimeters, Stock, TenthsOfMm }
import ./paper { Paper, paper_for }
import ./plan { Plan }

pub live commission = Commission.from_query(name => router.query(name))
pub live design = @commission.design
pub live stock = @commission.stock
pub live paper = @commission.chosen_paper else paper_for(@stock)
pub live title = boat_name.title_of(@commission.name)
pub live plan = Plan(@design)

// The changes that one control makes in a row, as in a drag, are a single step for Back to undo.
fn change(control: Str, make_change: fn(edit Commission)) {
  var changed = copy @commission
  make_change(edit changed)
  if changed != @commission { router.step(changed.address(), name: control) }
}

pub fn slide_to(position: Position) { change("fleet", it => it.design = fleet.design_at(position)) }

pub fn set_dial(dial: Dial, setting: Setting) {
  change(dial.name, it => it.design.set(dial, setting))
}

pub fn set_weight(weight: Kilograms) { change("weight", it => it.design.weight = weight) }

pub fn set_name(name: Str) { change("name", it => it.name = name) }

pub fn set_finish(finish: Finish) { change("finish", it => it.finish = finish) }

pub fn set_model_length(length: Centimeters) {
  change("model", it => it.stock = Stock(length, it.stock.thickness_tenths))
}

pub fn set_thickness(thickness: TenthsOfMm) {
  change("card", it => it.stock = Stock(it.stock.length_cm, thickness))
}

pub fn choose_paper(chosen: Paper) { change("paper", it => it.chosen_paper = chosen) }
