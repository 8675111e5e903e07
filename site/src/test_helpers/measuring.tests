// Measures the printed sheets against the model that they're for.
import test_tabs { css }
import ../design { Design }
import ../hull { Hull }
import ../model { Model, Stock, Template }
import ../paper { Paper }
import ../piece { Piece }
import ../svg_path { Spot }
import ./downloads { PrintedRow, PrintedSheet, sheets_of }
import ./drawings { bounds, number_in, snip }
import ./page { open_workshop_with }

// Butts a layer's parts together in the order in which they're printed. Two parts meet if they
// have a corner in common, which is then no corner of the piece.
pub fn butted(rows: [PrintedRow]) -> List<List<Spot>> {
  var pieces = List<List<Spot>>()
  for cut in rows.flat_map(row => row.cuts) {
    part = snip(cut).part
    expect part[0] == Spot { x: part[1].x, y: 0.0 }
    expect part[part.size - 1] == Spot { x: part[part.size - 2].x, y: 0.0 }
    side = part[1..part.size - 1]
    if pieces.last()?.last() == side[0] {
      edit piece = pieces[pieces.size - 1]
      _ = piece.pop()
      piece.extend(side[1..])
    } else {
      pieces.push(side)
    }
  }

  pieces
}

fn expect_true_size(rows: [PrintedRow], pieces: [Piece], model: Model) {
  scale = F64(model.stock.length_cm * 10) / F64(model.hull.length)
  printed = butted(rows)
  expect printed.map(spots => spots.size) == pieces.map(piece => piece.side.size)
  for at, piece in pieces {
    for index, point in piece.side {
      spot = printed[at][index]
      expect spot.x.is_near(F64(point.x) * scale, 0.006)
        and spot.y.is_near(F64(point.y) * scale, 0.006)
    }
  }
}

// Each red mark is printed once, on the part where it falls.
fn expect_marks(rows: [PrintedRow], template: Template, model: Model) {
  middle = model.hull.length / 2
  middles =
    template.pieces.filter(piece => piece.side[0].x <= middle <= piece.side[piece.side.size - 1].x)
  above = model.templates.first_where(it => it.number == template.number + 1)
  ends = above?.square_ends() else []
  expect rows.flat_map(row => row.middle_marks).map(mark => mark[0].x)
    == middles.map(_ => F64(model.stock.length_cm * 5))
  expect rows.flat_map(row => row.end_marks).map(mark => mark[0].x)
    == ends.map(end => model.scale.to_mm(end.x).round_to(2))
  for row in rows {
    parts = row.cuts.map(cut => bounds(snip(cut).part))
    for mark in row.middle_marks + row.end_marks {
      expect parts.any(part => part.left <= mark[0].x <= part.right)
    }
  }
}

// With its tab, each part is on its paper, and clear of the heading, the margin's numbers and the
// other parts.
fn expect_apart(sheet: PrintedSheet, width: F64, height: F64) {
  expect sheet.view_box == "0 0 {width} {height}"
  expect not sheet.rows.is_empty()

  // The heading's first two lines end 11 mm down.
  var used_to = 11.0
  for row in sheet.rows {
    expect row.margin.text == "{row.number}" and (row.at.x + row.margin.x).is_near(10.0, 0.001)
    all = bounds(row.cuts.flat_map(cut => cut))

    // A part's corners are rounded to a hundredth, so the margin's edge has to be too.
    expect all.left >= (14.0 - row.at.x - 0.000001).round_to(2) and row.at.x + all.right < width
    expect row.at.y + all.top >= used_to + 3.0 and row.at.y + all.bottom < height

    // The tails of letters hang less than a quarter of their size below the line.
    if sheet.paint is some(words) {
      expect row.at.y + all.top >= words.y + words.size / 4.0 + 1.0
    }

    if row.cuts is [stern, bow] { expect bounds(stern).right <= bounds(bow).left }
    used_to = row.at.y + all.bottom
  }
}

// Every piece of every layer is drawn once, whole or in parts, from the keel up. Stacked, the
// pieces are as long as the page says.
pub fn expect_fit_to_cut(design: Design, stock: Stock, chosen: Paper? = none) {
  tab = open_workshop_with(design, stock, chosen)
  model = Model(Hull(design), stock)
  is_small = if chosen is some(choice) { choice is :small } else { stock.length_cm <= 24 }
  (width, height) = if is_small { (258.0, 188.0) } else { (398.0, 258.0) }
  sheets = sheets_of(tab)
  for sheet in sheets { expect_apart(sheet, width, height) }

  rows = sheets.flat_map(sheet => sheet.rows)
  numbers = rows.map(row => row.number)
  expect numbers == numbers.sorted()
    and numbers.first() == 1
    and numbers.last() == model.templates.size
  if chosen is none and stock.length_cm <= 38 { expect rows.size == model.templates.size }
  for template in model.templates {
    own = rows.filter(row => row.number == template.number)
    expect_true_size(own, template.pieces, model)
    expect_marks(own, template, model)
  }

  stacked = rows.flat_map(row => row.cuts).flat_map(cut => snip(cut).part)

  // The drawing rounds each end to a hundredth.
  quoted =
    tab.texts(css(".real-length"))[0].strip_prefix("She comes out ")?.strip_suffix(" mm long.")
  expect number_in(quoted).is_near(bounds(stacked).width(), 0.511)
}
