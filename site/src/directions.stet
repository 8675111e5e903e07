// The steps of "To build her". The screen, the paper and the download all take them from here.
import ./kit { Kit, meets_next, parts_meet }
import ./labels as numbering { lettered }
import ./paging { Row }
import ./paint { Waterline }

pub fn steps_for(kit: Kit, rows: [Row], waterline: Waterline?) -> List<Text> {
  var steps: List<Text> = [
    "Print the templates at 100% with the page’s Print button, not from a downloaded file. Paste them on cardboard and cut them out.",
    "Glue them face up, starting with 1 at the keel. Keep the straight edges and the solid red lines together.",
  ]

  if kit.has_joints() { steps.push(butting_step(gaps_after(kit))) }
  if rows.any(row => row.parts.any(labeled => labeled.has_tab())) {
    steps.push(
      "Leave each grey tab on until you glue its piece. Then snip it off along the black dots."
    )
  }

  if kit.model.templates.any(template => not template.square_ends().is_empty()) {
    steps.push(
      "The top layers are just bow and stern. Set each square end on the dashed line below it."
    )
  }

  if waterline is some(afloat) { steps.push(afloat.words()) }
  steps.push("Glue the flat back to a board, and hang her up.")
  steps
}

fn butting_step(gaps: [Text]) -> Text {
  butt = "Butt each layer’s parts together in letter order, with a at the stern."
  last = gaps.last() else return butt
  if gaps.size == 1 {
    return "{butt} But leave a gap after {last}, which is a separate stern piece."
  }

  others = gaps[..gaps.size - 1].join(", ")
  "{butt} But leave a gap after {others} and {last}, which are separate stern pieces."
}

// The labels of the separate stern pieces that have a letter, from the keel up.
fn gaps_after(kit: Kit) -> List<Text> {
  // Nobody is told to butt two parts that don't meet.
  claim every layer in kit.layers {
    layer.joints().is_empty() or every at in 0..layer.parts().size - 1 {
      meets_next(layer.parts(), at) or result.has(lettered(layer.number, at))
    }
  }

  // Nor to leave a gap anywhere but at the end of a stern piece.
  claim every label in result {
    any layer in kit.layers {
      layer.pieces.size == 2
        and not layer.joints().is_empty()
        and label == lettered(layer.number, layer.pieces[0].parts.size - 1)
    }
  }

  var gaps = List<Text>()
  for layer in kit.layers {
    proof parts_meet(kit, layer.number)
    if layer.pieces is [stern, _] and not layer.joints().is_empty() {
      gaps.push(lettered(layer.number, stern.parts.size - 1))
    }
  }

  gaps
}
