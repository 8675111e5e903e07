// Reads all the sheets of templates at once, from the file that the page copies them into. Asking
// the page for each attribute takes far longer.
import test_tabs { BrowserTab }
import ../svg_path { Spot }
import ./drawings { curves_in, number_in }

pub data Lettering { text: Text, x: F64, y: F64, size: F64 }

// `at` is where the stern of the row's layer would be on its sheet, and the rest is measured from
// there. `margin` isn't cut out, and `labels` has all of the row's other lettering.
pub data PrintedRow {
  number: Int,
  at: Spot,
  margin: Lettering,
  labels: List<Lettering>,
  cuts: List<List<Spot>>,
  middle_marks: List<List<Spot>>,
  end_marks: List<List<Spot>>,
}

pub data PrintedSheet { view_box: Text, paint: Lettering?, rows: List<PrintedRow> }

pub fn download(tab: BrowserTab) -> Text {
  tab.click("Download SVG")
  files = tab.downloads()
  files[files.size - 1].text()
}

pub fn sheets_of(tab: BrowserTab) -> List<PrintedSheet> { sheets_in(download(tab)) }

fn sheets_in(file: Str) -> List<PrintedSheet> {
  file.split_text("<svg ").list().filter(svg => has_class(svg, "template-sheet")).map(read_sheet)
}

// All that the file says before its first sheet, with one space between words.
pub fn words_above_sheets(file: Str) -> Text {
  tags = file.cut_text(` class="template-sheet"`).0.split('<').list()
  tags.filter_map(tag => tag.cut('>').1).join(" ").words().list().join(" ")
}

pub fn rows_of(tab: BrowserTab) -> List<PrintedRow> { rows_in(download(tab)) }

pub fn rows_in(file: Str) -> List<PrintedRow> { sheets_in(file).flat_map(sheet => sheet.rows) }

fn read_sheet(source: Str) -> PrintedSheet {
  tags = source.split('<').list()
  var starts = List<Int>()
  for index, tag in tags {
    if has_class(tag, "template") { starts.push(index) }
  }

  rows = List.filled_by(
    starts.size,
    at => read_row(tags[starts[at]..(starts.get(at + 1) else tags.size)]),
  )
  paint = tags.first_where(tag => has_class(tag, "paint")).map(read_lettering)
  PrintedSheet { view_box: attribute(tags[0], "viewBox"), paint, rows }
}

fn read_row(tags: [Str]) -> PrintedRow {
  shift = attribute(tags[0], "transform")
  (left, top) = shift["translate(".size..shift.size - 1].cut(' ')
  texts = tags.filter(tag => tag.starts_with("text "))
  expect has_class(texts[0], "layer-number")
  PrintedRow {
    number: attribute(tags[0], "data-number").to_int() else panic("a row has a number"),
    at: Spot { x: number_in(left), y: number_in(top) },
    margin: read_lettering(texts[0]),
    labels: texts[1..].map(read_lettering),
    cuts: lines_in(tags, "piece"),
    middle_marks: lines_in(tags, "middle-mark"),
    end_marks: lines_in(tags, "end-mark"),
  }
}

fn read_lettering(tag: Str) -> Lettering {
  Lettering {
    text: tag.cut('>').1 else panic("a tag has an end"),
    x: number_in(attribute(tag, "x")),
    y: number_in(attribute(tag, "y")),
    size: number_in(attribute(tag, "font-size")),
  }
}

fn lines_in(tags: [Str], class: Str) -> List<List<Spot>> {
  tags.filter(tag => has_class(tag, class)).flat_map(tag => curves_in(attribute(tag, "d")))
}

fn has_class(tag: Str, class: Str) -> Bool { tag.contains(" class=\"{class}\"") }

fn attribute(tag: Str, name: Str) -> Text {
  rest = tag.cut_text(" {name}=\"").1 else panic("a tag lacks an attribute")
  rest.cut('"').0
}
