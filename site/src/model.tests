import ./design { Design, Dial }
import ./fleet
import ./test_helpers/designs { extreme_designs }

test "the tug is 54.48 mm high at 24 cm, so it takes 18 layers of 3 mm or 9 of 6 mm" {
  hull = Hull(fleet.design_of(:tug))
  model = Model(hull, Stock { length_cm: 24, thickness_tenths: 30 })
  expect model.templates.size == 18 and model.scale.to_mm(model.layer_height) == 3.0
  expect model.scale.to_mm(model.templates[0].pieces[0].side[0].z) == 1.5
  expect Model(hull, Stock { length_cm: 24, thickness_tenths: 60 }).templates.size == 9
}

test "the tug's fourteenth layer is in two pieces, and those above it are just the bow" {
  model = Model(Hull(fleet.design_of(:tug)), Stock {})
  expect model.templates[12..].map(template => template.pieces.size) == [1, 2, 1, 1, 1, 1]
  expect model.templates[12..].map(template => template.square_ends().size) == [0, 2, 1, 1, 1, 1]
}

test "a stern piece that would rest on 4.05 mm is kept, and one on 3.96 mm is left off" {
  (length, thickness, number, rest_mm, is_kept) =
    each((31, 27, 21, 4.05, true), (36, 33, 20, 3.96, false), (15, 48, 6, 3.96, false))
  model =
    Model(Hull(fleet.design_of(:tug)), Stock { length_cm: length, thickness_tenths: thickness })
  (below, template) = (model.templates[number - 2], model.templates[number - 1])
  whole = tracing.level_pieces(model.hull, template.pieces[0].side[0].z)
  [stern, bow] = whole else panic("this layer is above the dip in the deck")
  expect model.scale.to_mm(stern.side[stern.side.size - 1].x - below.pieces[0].side[0].x)
    .is_near(rest_mm, 0.005)
  expect template.pieces.has(stern) == is_kept and template.pieces.has(bow)
}

fn is_between_ends(piece: Piece, x: Int) -> Bool {
  piece.side[0].x < x < piece.side[piece.side.size - 1].x
}

// Every layer has something to cut out, in the hull's own shape, and a mark to line it up by. No
// piece hangs in the air.
fn expect_buildable(model: Model) {
  for index, template in model.templates {
    breadth =
      template.pieces.map(piece => piece.widest_point().y).max() else panic("it has a piece")
    expect 0 < breadth <= model.hull.half_beam()
    for piece in template.pieces {
      expect piece.side.all(
        point => model.hull.has_on_skin(point) and point.z <= model.hull.deck_height(point.x)
      )
      expect piece.side.map(point => point.x) == piece.side.map(point => point.x).sorted()
      for at in 1..piece.side.size {
        expect tracing.distance(piece.side[at - 1], piece.side[at]) <= F64(model.hull.length) / 20.0
      }

      if index > 0 {
        expect model.templates[index - 1].pieces.any(
          under => under.side.any(point => is_between_ends(piece, point.x))
        )
      }
    }

    if template.square_ends().is_empty() {
      expect is_between_ends(template.pieces[0], model.hull.length / 2)
    }

    for end in template.square_ends() {
      expect model.hull.deck_height(end.x) - end.z <= millimeter
      expect model.templates[index - 1].pieces.any(piece => is_between_ends(piece, end.x))
    }
  }
}

test "any model can be built" (design: Design, stock: Stock) {
  expect_buildable(Model(Hull(design), stock))
}

test "the coarsest model of each extreme boat can be built" {
  set_time_limit(120s)
  for design in extreme_designs() {
    expect_buildable(Model(Hull(design), Stock { length_cm: 15, thickness_tenths: 60 }))
  }
}
