// Reads back what a builder is told to do, on the screen, on paper and in the download.
import test_tabs { BrowserTab, css }
import ./printout { words_above_sheets }
import ./reading { open_workshop }

with test_tabs

fn steps_on_screen(tab: BrowserTab) -> List<Text> { tab.texts(css(".bench li")) }

fn as_a_page(name: Str, steps: [Text]) -> Text {
  var words = "{name} To build her"
  for index, step in steps { words.add(" {index + 1}. {step}") }
  words
}

test "a fresh page says to stack by the solid red lines, on each sheet and in the step on gluing" {
  tab = open_workshop("")
  expect tab.texts(css(".template-sheet > text:nth-of-type(2)")) == List<Text>.filled(
    3,
    "For 3 mm cardboard. Layer 1 is the keel. Stack face up, with the straight edges and the solid red lines together.",
  )
  expect steps_on_screen(tab)[1]
    == "Glue them face up, starting with 1 at the keel. Keep the straight edges and the solid red lines together."
}

test "a fresh page's download begins with her name and six steps, which aren't counted as a sheet" {
  tab = open_workshop("")
  steps = steps_on_screen(tab)
  expect steps[2..] == [
    "Leave each grey tab on until you glue its piece. Then snip it off along the black dots.",
    "The top layers are just bow and stern. Set each square end on the dashed line below it.",
    "Her waterline is 33 mm above the keel. Paint layers 1 to 11 dark red.",
    "Glue the flat back to a board, and hang her up.",
  ]
  expect words_above_sheets(tab) == as_a_page("Marigold", steps)
  expect tab.has_text(css(".bill"), "take 3 sheets")
  expect tab.texts(css(".template-sheet > text:first-of-type"))
    == List.filled_by(3, index => "Marigold, sheet {index + 1} of 3")
}
