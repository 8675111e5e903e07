// The page's state, which is the boat on the drawing board.
import ./design { Dial, Kilograms, Setting }
import ./fleet { Position }
import ./model { Centimeters, Stock, TenthsOfMm }
import ./plan { Plan }

pub var design = fleet.design_of(:cutter)
pub var stock = Stock {}

pub live plan = Plan(@design)

pub fn slide_to(position: Position) { @design = fleet.design_at(position) }

pub fn set_dial(dial: Dial, setting: Setting) { @design.set(dial, setting) }

pub fn set_weight(weight: Kilograms) { @design.weight = weight }

pub fn set_model_length(length: Centimeters) { @stock.length = length }

pub fn set_thickness(thickness: TenthsOfMm) { @stock.thickness = thickness }
