// A cardboard model of half the hull, as a stack of layers that each have one template.
import ./hull { Hull, Point, millimeter }
import ./piece { Piece }
import ./scale { Scale }
import ./tracing { is_outline }

// A stern piece needs to rest on this much of the layer below, or it couldn't be glued on.
const least_overlap_mm = 4

// A model that's longer than this needs stiff cardboard, which is at least so many tenths of a mm.
pub const longest_thin_cm = 38
pub const stiff_tenths = 20

pub type Centimeters = Int where 15 <= it <= 80
pub type TenthsOfMm = Int where 10 <= it <= 60

// How long the model is, and how thick its cardboard.
pub data Stock { length_cm: Centimeters = 24, thickness_tenths: TenthsOfMm = 30 }
  where length_cm <= longest_thin_cm or thickness_tenths >= stiff_tenths

// Cardboard that's too thin for the length is thickened.
pub fn Stock.new(length: Centimeters, thickness: TenthsOfMm) -> Stock {
  claim result.length_cm == length
  claim result.thickness_tenths == if length > 38 and thickness < 20 { 20 } else { thickness }

  Stock {
    length_cm: length,
    thickness_tenths: if length > longest_thin_cm {
      max(thickness, stiff_tenths)
    } else {
      thickness
    },
  }
}

pub fn Stock.length_mm(self) -> Int { @length_cm * 10 }

// A template is the hull's outline halfway up its layer. Above the dip in the deck, it may have one
// piece for the stern and another for the bow.
pub data Template { key number: Int, pieces: List<Piece> }

// Its lengths are all at the boat's own size, and `scale` converts them.
pub type Model {
  pub readonly hull: Hull,
  pub readonly stock: Stock,
  pub readonly scale: Scale,
  pub readonly layer_height: Int,
  pub readonly templates: List<Template>,
}
  // The whole hull comes to the model's length.
  claim @scale.boat_length == @hull.length and @scale.model_mm == @stock.length_cm * 10
  // A layer is to the hull's length as the cardboard is to the model's.
  claim @layer_height == @hull.length * @stock.thickness_tenths / (@stock.length_cm * 100)
  // There's a template for each layer that fits between the keel and the top of the bow.
  claim @templates.size * @layer_height <= @hull.height() < (@templates.size + 1) * @layer_height
  // They're numbered 1, 2, 3 and so on, with none skipped or repeated.
  claim every index in 0..@templates.size { @templates[index].number == index + 1 }
  // Each has something to cut out, taken halfway up the layer that its number names.
  claim every template in @templates {
    is_outline(template.pieces, @hull, halfway_up(template.number, @layer_height))
  }
  // It has all that's traced at that height, but for a stern piece that rests on less than 4 mm.
  claim every index, template in @templates {
    whole = tracing.level_pieces(@hull, halfway_up(index + 1, @layer_height))
    is_loose =
      index > 0 and whole.size == 2 and not rests_on_4_mm(whole[0], @templates[index - 1], @scale)
    template.pieces == if is_loose { whole[1..] } else { whole[..] }
  }

spec fn rests_on_4_mm(piece: Piece, below: Template, scale: Scale) -> Bool {
  any under in below.pieces {
    shared = min(piece.last_x(), under.last_x()) - max(piece.first_x(), under.first_x())
    shared * scale.model_mm >= 4 * scale.boat_length
  }
}

spec fn halfway_up(number: Int, layer_height: Int) -> Int { (2 * number - 1) * layer_height / 2 }

pub fn Model.new(hull: Hull, stock: Stock) -> Model {
  claim identical(result.hull, hull) and result.stock == stock

  scale = Scale { boat_length: hull.length, model_mm: stock.length_mm() }
  layer_height = scale.from_tenths_rounded_down(stock.thickness_tenths)
  var templates = List<Template>()
  for index in 0..hull.height() / layer_height {
    var template = cut(hull, index + 1, layer_height)
    if templates.last() is some(below) and template.has_loose_stern(below, scale) {
      _ = template.pieces.remove(0)
    }

    templates.push(template)
  }

  Model { hull, stock, scale, layer_height, templates }
}

// A layer's `number` always counts from 1 at the keel, and only an `index` into a list from 0.
pub fn Model.template(self, number: Int) -> read Template? { @templates.get(number - 1) }

fn cut(hull: Hull, number: Int, layer_height: Int) -> Template {
  require number > 0 and layer_height > 0
  claim result.number == number
  claim result.pieces == tracing.level_pieces(hull, halfway_up(number, layer_height))
  claim is_outline(result.pieces, hull, halfway_up(number, layer_height))

  pieces = tracing.level_pieces(hull, (number - 1) * layer_height + layer_height / 2)
  if pieces.is_empty() { panic("the middle of a layer is below the tip of the bow") }
  Template { number, pieces }
}

fn Template.has_loose_stern(self, below: Template, scale: Scale) -> Bool {
  claim result == (@pieces.size == 2 and not rests_on_4_mm(@pieces[0], below, scale))

  [stern, _] = @pieces else return false
  least_overlap = scale.from_mm_rounded_up(least_overlap_mm)
  below.pieces.all(under => overlap(stern, under) < least_overlap)
}

// How much of their straight edges two pieces share. It's negative if there's a gap between them.
fn overlap(a: Piece, b: Piece) -> Int {
  min(a.fore_end().x, b.fore_end().x) - max(a.aft_end().x, b.aft_end().x)
}

// Whether a length on the boat comes to at least, or at most, so many millimeters on the model.
// The claims do their own sums, so that they check a Scale's.
pub spec fn Model.is_at_least(self, length: Int, mm: Int) -> Bool {
  length * @stock.length_cm * 10 >= mm * @hull.length
}

pub spec fn Model.is_at_most(self, length: Int, mm: Int) -> Bool {
  length * @stock.length_cm * 10 <= mm * @hull.length
}

// How long the finished stack is, to the nearest millimeter.
pub fn Model.stack_length_mm(self) -> Int {
  spec on_boat = @ends().1 - @ends().0
  claim 2 * (on_boat * @stock.length_cm * 10 - result * @hull.length).abs() <= @hull.length

  (aft, fore) = @ends()
  @scale.to_nearest_mm(fore - aft)
}

// How far aft and how far forward the pieces reach, as they're stacked.
fn Model.ends(self) -> (Int, Int) {
  claim @has_point_at(result.0) and @has_point_at(result.1)
  claim every template in @templates {
    every piece in template.pieces {
      every point in piece.side { result.0 <= point.x <= result.1 }
    }
  }

  points = @templates.flat_map(template => template.pieces).flat_map(piece => piece.side)
  aftmost = points.min_by(point => point.x) else panic("a model has a piece")
  foremost = points.max_by(point => point.x) else panic("a model has a piece")
  (aftmost.x, foremost.x)
}

spec fn Model.has_point_at(self, x: Int) -> Bool {
  any template in @templates {
    any piece in template.pieces {
      any point in piece.side { point.x == x }
    }
  }
}

// Where the deck cuts this template's pieces off square. The layer below is marked there.
pub fn Template.square_ends(self) -> List<Point> {
  claim every piece in @pieces {
    if piece.side[0].y > 0 { result.has(piece.side[0]) }
  }

  claim every piece in @pieces {
    last = piece.side[piece.side.size - 1]
    if last.y > 0 { result.has(last) }
  }

  @pieces.flat_map(piece => [piece.aft_end(), piece.fore_end()]).filter(point => point.y > 0)
}

// The places along the boat where a layer has a red line across it. The one amidships is solid, and
// there's a dashed one where each square end of the layer above will stand.
pub data RedMarks { middle: Int, square_ends: List<Int> }

pub fn RedMarks.places(self) -> List<Int> { [@middle] + @square_ends }

// These are the marks that are drawn, and that joints and labels keep clear of.
pub fn Model.red_marks(self, number: Int) -> RedMarks {
  claim every x: Int {
    if @has_red_mark(number, x) { x == result.middle or result.square_ends.has(x) }
  }

  ends_above = @template(number + 1)?.square_ends() else []
  RedMarks { middle: @hull.length / 2, square_ends: ends_above.map(end => end.x) }
}

pub spec fn Model.has_red_mark(self, number: Int, x: Int) -> Bool {
  above = number + 1
  x == @hull.length / 2
    or (1 <= above <= @templates.size and any piece in @templates[above - 1].pieces {
      is_square_at(piece.side[0], x) or is_square_at(piece.side[piece.side.size - 1], x)
    })
}

spec fn is_square_at(end: Point, x: Int) -> Bool { end.x == x and end.y > 0 }
