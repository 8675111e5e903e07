// The steps of "To build her". The screen, the paper and the download all take them from here.
import ./kit { Kit }
import ./paging { Row }
import ./paint { Waterline }

pub fn steps_for(kit: Kit, rows: [Row], waterline: Waterline?) -> List<Text> {
  var steps: List<Text> = [
    "Print the templates at 100%, paste them on cardboard and cut them out.",
    "Glue them face up, starting with 1 at the keel. Keep the straight edges and the solid red lines together.",
  ]

  if kit.has_joints() {
    steps.push("Butt each layer’s parts together in letter order, with a at the stern.")
  }

  if rows.any(row => row.parts.any(part => part.has_tab())) {
    steps.push(
      "Leave each grey tab on until you glue its piece. Then snip it off along the black dots."
    )
  }

  if kit.model.templates.any(template => not template.square_ends().is_empty()) {
    steps.push(
      "The top layers are just bow and stern. Set each square end on the dashed line below it."
    )
  }

  if waterline is some(afloat) { steps.push(afloat.words()) }
  steps.push("Glue the flat back to a board, and hang her up.")
  steps
}
