// The page's state, which is the boat on the drawing board.
import ./design { Dial, Kilograms, Setting }
import ./fleet { Position }
import ./plan { Plan }

pub var design = fleet.design_of(:cutter)

pub live plan = Plan(@design)

pub fn slide_to(position: Position) { @design = fleet.design_at(position) }

pub fn set_dial(dial: Dial, setting: Setting) { @design.set(dial, setting) }

pub fn set_weight(weight: Kilograms) { @design.weight = weight }
