// Boats to try a rule on.
import ../design { Design, Dial }
import ../fleet

// The 1,024 boats that have every shape slider at one of its ends.
pub fn extreme_designs() -> List<Design> {
  List.filled_by(1 << Dial.all.size, ends => {
    var design = fleet.design_of(:cutter)
    for index, dial in Dial.all { design.set(dial, ((ends >> index) & 1) * 100) }
    design
  })
}

test "there are 1,024 extreme designs, and no two are alike" {
  expect Set.of(extreme_designs().map(design => "{design.settings}")).size == 1_024
}
