// The page of steps that comes before the templates, on paper and in the download. Like them, it's
// drawn in millimeters.
import unicode/wrapping
import ./paper { Paper }
import ./printed_page { PrintedPage }

const margin = 2
const indent = 10
const first_line = 30
const line_height = 7
const step_gap = 3
const type_size = 4.5

pub view StepsPage(name: Str, steps: [Text], paper: Paper) {
  wrapped = steps.map(step => lines_of(step, paper))

  <PrintedPage class="steps-page" paper={paper} type_size={type_size}>
    <text x={margin} y="8" font-size="6" font-weight="bold">{name}</text>
    <text x={margin} y="20" font-weight="bold">"To build her"</text>
    for index, lines in wrapped key index {
      top = first_line + wrapped[..index].sum(above => above.size * line_height + step_gap)
      <text x={margin} y={top}>"{index + 1}."</text>
      <text class="step">
        for at, line in lines key at {
          // The space keeps two lines' words apart when they're copied or read aloud.
          if at > 0 { " " }
          <tspan x={indent} y={top + at * line_height}>{line}</tspan>
        }
      </text>
    }
  </PrintedPage>
}

// SVG doesn't wrap text. Widths depend on the reader's fonts, so this allows 0.6 em a character.
fn lines_of(step: Str, paper: Paper) -> List<Text> {
  room = F64(paper.width - indent - margin)
  wrapping.at_spaces(step, room, word => F64(word.char_count()) * 0.6 * type_size)
}
