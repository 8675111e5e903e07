// The two things that the office makes, and the buttons that take them away.
import browser
import icons { Icon }
import widgets/toasts
import ./office

pub table Output | label: Str {
  plan           | "Framed plan"
  model          | "Cardboard model"
}

pub view TakeAway(output: Output) {
  <div class="take-away">
    <button class="ghost" on.click={copy_link()}>
      <Icon name={icons.link}/><span>"Copy link"</span>
    </button>
    <button class="ghost" on.click={Window.print()}>
      <Icon name={icons.printer}/><span>"Print"</span>
    </button>
    <button class="primary" on.click={download(output)}>
      <Icon name={icons.download}/><span>"Download SVG"</span>
    </button>
  </div>
}

fn download(output: Output) {
  (picture, kind) = match output {
    :plan => (drawings(".sheet").join(""), "plan")
    :model => (one_under_another(drawings(".steps-page, .template-sheet")), "templates")
  }

  Files.download(Files.from_bytes("{office.title} {kind}.svg", "image/svg+xml", picture))
}

// A file is copied from what the page prints, so the two can't differ.
fn drawings(selector: Str) -> List<Text> {
  var found = List<Text>()
  for svg in document.query_selector_all(selector) {
    found.push(XMLSerializer().serialize_to_string(svg))
  }

  found
}

// The size is in millimeters, so that a drawing program or a cutter opens it at true scale.
fn one_under_another(pages: [Text]) -> Text {
  paper = office.paper
  (width, height) = (paper.width, paper.height * pages.size)
  var file: Text = `<svg xmlns="http://www.w3.org/2000/svg" `

  // The paper is white in any theme. It's a style, since a cutter would take a rectangle for a
  // part.
  file.add("style='background: white; forced-color-adjust: none' ")
  file.add("viewBox='0 0 {width} {height}' width='{width}mm' height='{height}mm'>")
  for index, page in pages {
    file.add("<g transform='translate(0 {index * paper.height})'>{page}</g>")
  }

  file + "</svg>"
}

action copy_link() {
  skip if running

  if await Clipboard.write(
    "{window.origin}{window.location.pathname}{office.commission.address()}"
  ) {
    toasts.show("Copied a link to {office.title}.", kind: :success)
  } else {
    toasts.show("This browser wouldn't copy it. The link is in your address bar.", kind: :error)
  }
}
