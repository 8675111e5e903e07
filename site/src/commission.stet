// Everything that someone has asked the office for. It's kept in the page's address, so a boat
// lasts through a reload, can be shared as a link, and is undone by Back.
import ./boat_name
import ./design { Design, Dial, Kilograms, Setting }
import ./finish { Finish }
import ./fleet
import ./model { Centimeters, Stock, TenthsOfMm }
import ./paper { Paper }

pub data Commission {
  design: Design = fleet.design_of(:cutter),
  name: Text = "Marigold",
  finish: Finish = :parchment,
  stock: Stock = Stock {},
  // The paper for the templates, once one has been chosen.
  chosen_paper: Paper? = none,
}

// In an address, `paper` is the plan's finish, and `sheets` is the paper for the templates. Links
// that have been shared depend on those words.
pub fn Commission.address(self) -> Href {
  shape = @design.settings.map(setting => "{setting}").join("-")
  (weight, length, card) = (@design.weight, @stock.length_cm, @stock.thickness_tenths)
  address: Href =
    "?name={@name}&shape={shape}&kg={weight}&paper={@finish.name}&cm={length}&card={card}"
  if @chosen_paper is some(chosen) { "{address}&sheets={chosen.name}" } else { address }
}

// Anyone can edit an address, so each part that's missing or makes no sense keeps its default.
pub fn Commission.from_query(query: fn(Str) -> Text?) -> Commission {
  claim result.name.char_count() <= 24

  usual = Commission {}
  Commission {
    design: read_design(query("shape") else "", number_in(query("kg")), usual.design),
    name: boat_name.from_link(query("name") else usual.name),
    finish: Finish.from_name(query("paper") else "") else usual.finish,
    stock: Stock(
      Centimeters.of(number_in(query("cm"))) else usual.stock.length_cm,
      TenthsOfMm.of(number_in(query("card"))) else usual.stock.thickness_tenths,
    ),
    chosen_paper: Paper.from_name(query("sheets") else ""),
  }
}

fn read_design(shape: Str, kilograms: Int, usual: Design) -> Design {
  // The page shows weights to ten kilograms, so a finer one could seem to swamp a boat for nothing.
  var design = Design { ..usual, weight: Kilograms.of(kilograms / 10 * 10) else usual.weight }
  parts = shape.split('-').list()
  for index, dial in Dial.all {
    if Setting.of(number_in(parts.get(index))) is some(setting) { design.set(dial, setting) }
  }

  design
}

// What isn't a number gives -1, which is outside the range of every part.
fn number_in(text: Str?) -> Int { text?.to_int() else -1 }
