// Labels each part, and finds the label a place inside the line that it's cut out along.
// Lengths are at the boat's own size, as a Model's are, unless their names say otherwise.
import ./hull { Hull, Point }
import ./kit { Kit }
import ./model { Model }
import ./piece { Part }

pub const tab_length_mm = 10
pub const tab_height_mm = 6

// The size of a label's type, in tenths of a millimeter.
pub type TypeTenths = Int where 25 <= it <= 45

const smallest_type: TypeTenths = 25
const type_sizes: List<TypeTenths> = [45, 40, 35, 30, smallest_type]

// As shares of the type's size, these are the width of a character, the space at each end of a
// label, and the height of its line.
const character_percent = 60
const padding_percent = 20
const line_percent = 120

const search_step_tenths = 2

// A box for a label, which stands on a part's straight edge.
pub data LabelBox { from: Int, to: Int, breadth: Int, type_tenths: TypeTenths }

// A tab stands on the other side of that edge, and is snipped off as its part is glued.
pub data Tab { from: Int, to: Int }

pub type LabelPlace = in_box(LabelBox) | on_tab(Tab)

// A label is the layer's number, such as "7", and may have a letter too, as in "7b".
pub data LabeledPart { part: Part, label: Text, place: LabelPlace }

// All that there is to cut for layer `number`, from the stern forward.
pub fn labeled_parts(kit: Kit, number: Int) -> List<LabeledPart> {
  require 1 <= number <= kit.layers.size
  claim result.map(labeled => labeled.part) == kit.layer(number).parts()
  claim every labeled in result { labeled.place.suits(labeled.label, labeled.part, kit.model) }
  claim every index, labeled in result {
    if kit.layer(number).joints().is_empty() {
      labeled.label == "{number}"
    } else {
      labeled.label == "{number}{letter(index)}"
    }
  }

  layer = kit.layer(number)
  var parts = List<LabeledPart>()
  for index, part in layer.parts() {
    label = if layer.joints().is_empty() { "{number}" } else { lettered(number, index) }
    parts.push(LabeledPart { part, label, place: place_for(kit.model, number, label, part) })
  }

  parts
}

// In a layer that has a joint, this labels the part at `index` from the stern.
pub fn lettered(number: Int, index: Int) -> Text { "{number}{letter(index)}" }

fn letter(index: Int) -> Char {
  claim Int(result) == Int('a') + index

  Char(u8('a') + u8(index))
}

fn place_for(model: Model, number: Int, label: Str, part: Part) -> LabelPlace {
  claim result.suits(label, part, model)

  marks = model.red_marks(number).places()
  for size in type_sizes {
    if find_box(model, label, part, size, marks) is some(box) { return :in_box(box) }
  }

  // A label that fits goes on its part, even if a mark then has to cross it.
  if find_box(model, label, part, smallest_type, []) is some(box) { return :in_box(box) }
  :on_tab(tab_for(model, part))
}

pub fn LabeledPart.has_tab(self) -> Bool { @place is :on_tab(_) }

// How far aft its cutting line goes.
pub fn LabeledPart.aftmost(self) -> Int {
  if @place is :on_tab(tab) { min(tab.from, @part.aft_end().x) } else { @part.aft_end().x }
}

// This starts at the favorite place, and tries farther and farther to either side. A hull
// never widens toward an end, so a box is inside its part if its corners are.
fn find_box(model: Model, label: Str, part: Part, size: TypeTenths, marks: [Int]) -> LabelBox? {
  claim if result is some(box) {
    box.is_inside(part, model.hull) and box.can_hold(label, model)
  }

  length_percent = label.size * character_percent + 2 * padding_percent
  length = model.scale.from_tenths_rounded_up((size * length_percent).ceil_div(100))
  least_breadth = model.scale.from_tenths_rounded_up((size * line_percent).ceil_div(100))

  // Stating these before the search keeps the proof short.
  prove length * model.stock.length_cm * 1000 >= 6 * label.size * size * model.hull.length
  prove least_breadth * model.stock.length_cm * 1000 >= 12 * size * model.hull.length

  (first, widest, last) = (part.aft_end(), part.widest_point(), part.fore_end())
  if widest.y < least_breadth { return none }

  start = favorite_place(first.x, widest.x, last.x) - length / 2
  step = model.scale.from_tenths_rounded_up(search_step_tenths)
  for steps in 0..=(last.x - first.x) / step {
    for from in [start - steps * step, start + steps * step] {
      to = from + length
      if from < first.x or to > last.x or marks.any(x => from < x < to) { continue }
      breadth = min(model.hull.half_breadth(from, first.z), model.hull.half_breadth(to, first.z))
      if breadth >= least_breadth { return LabelBox { from, to, breadth, type_tenths: size } }
    }
  }

  none
}

// There's most space at the widest point, but that can be a square end, or beside the red mark
// amidships. So this is an average that draws a label from there toward both ends, and toward the
// stern twice as hard. The weights only choose where the search starts.
fn favorite_place(aft: Int, widest: Int, fore: Int) -> Int { (4 * widest + 2 * aft + fore) / 7 }

// A tab is at the middle of its part. If it's the longer of the two, it starts at the part's tip
// and juts out toward amidships, which keeps it on the sheet and leaves no sharp notch to cut.
fn tab_for(model: Model, part: Part) -> Tab {
  claim result.suits(part, model)

  (first, last) = (part.aft_end().x, part.fore_end().x)
  length = model.scale.from_mm_rounded_up(tab_length_mm)
  centered = (first + last - length) / 2
  from = if last < model.hull.length / 2 {
    max(centered, first)
  } else {
    min(centered, last - length)
  }

  Tab { from, to: from + length }
}

pub spec fn LabelPlace.suits(self, label: Str, part: Part, model: Model) -> Bool {
  match self {
    :in_box(box) => box.is_inside(part, model.hull) and box.can_hold(label, model)
    :on_tab(tab) => tab.suits(part, model)
  }
}

// The box is between the part's ends, and its two outer corners are in the hull.
spec fn LabelBox.is_inside(self, part: Part, hull: Hull) -> Bool {
  part.first_x() <= @from < @to <= part.last_x()
    and hull.holds(Point { x: @from, y: @breadth, z: part.side[0].z })
    and hull.holds(Point { x: @to, y: @breadth, z: part.side[0].z })
}

// On paper, a line of type is 1.2 times as high as its size, and a digit at most 0.6 times as wide.
// A letter counts as a digit.
spec fn LabelBox.can_hold(self, label: Str, model: Model) -> Bool {
  @breadth * model.stock.length_cm * 1000 >= 12 * @type_tenths * model.hull.length
    and (@to - @from) * model.stock.length_cm * 1000
      >= 6 * label.size * @type_tenths * model.hull.length
}

// A tab is 8 to 11 mm long. It's joined along all of its own length or all of its part's, and
// passes neither end of the model unless its part does.
spec fn Tab.suits(self, part: Part, model: Model) -> Bool {
  (first, last) = (part.first_x(), part.last_x())
  model.is_at_least(@to - @from, 8)
    and model.is_at_most(@to - @from, 11)
    and ((first <= @from and @to <= last) or (@from <= first and last <= @to))
    and (if 0 <= first <= last <= model.hull.length { 0 <= @from and @to <= model.hull.length })
}
