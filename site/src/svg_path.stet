// Places on a drawing, and the SVG paths through them.

pub data Spot { x: F64, y: F64 }

pub fn open(spots: [Spot]) -> Text {
  var path = ""
  for index, spot in spots {
    path.add("{if index == 0 { "M" } else { "L" }}{spot.x.round_to(2)} {spot.y.round_to(2)}")
  }

  path
}

pub fn closed(spots: [Spot]) -> Text {
  if spots.is_empty() { "" } else { open(spots) + "Z" }
}

expect closed([Spot { x: 1.0, y: 2.5 }, Spot { x: 3.126, y: 4.0 }]) == "M1 2.5L3.13 4Z"
expect closed([]) == ""
