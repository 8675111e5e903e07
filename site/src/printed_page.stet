// What the page of steps and the sheets of templates have in common. They're drawn in millimeters.
import ./paper { Paper }

pub const ink = "#1c1a17"

const font = "Helvetica, Arial, sans-serif"

// A page that has a `description` is read aloud as one picture, and any other as its text.
pub view PrintedPage(
  class: Literal,
  paper: Paper,
  description: Str? = none,
  type_size: F64? = none,
  children: view(),
) {
  <svg
    class={class}
    role={if description is none { none } else { "img" }}
    font-family={font}
    fill={ink}
    viewBox="0 0 {paper.width} {paper.height}"
    width={paper.width}
    height={paper.height}
    aria-label={description}
    font-size={type_size}
  >
    children()
  </svg>
}
