// A plan's measurements, in the words that the page prints.
import ./design { Dial }
import ./hull { meter, millimeter }
import ./plan { Plan }

pub fn meters(length: Int) -> Text {
  centimeters = (length + 5 * millimeter) * 100 / meter
  "{centimeters / 100}.{(centimeters % 100).zero_pad(2)} m"
}

// This rounds down to ten kilograms, so that a capacity is never overstated.
pub fn tonnes(kilograms: Int) -> Text { "{F64(kilograms / 10) / 100.0} t" }

expect meters(2_055_000) == "2.06 m" and meters(1_996_000) == "2.00 m"
expect tonnes(105_000) == "105 t" and tonnes(1_059) == "1.05 t"

pub data Figure { key label: Text, value: Text }

pub fn particulars(plan: Plan) -> List<Figure> {
  hull = plan.lines.hull
  (on_water, draft, freeboard): (Text, Text, Text) = match plan.flotation {
    :afloat(draft_mm) => {
      depth = draft_mm * millimeter
      (meters(waterline_length(plan)), meters(depth), meters(hull.depth() - depth))
    }
    :swamped => ("none", "none", "none")
  }

  [
    Figure { label: "Length", value: meters(hull.length) },
    Figure { label: "Waterline", value: on_water },
    Figure { label: "Beam", value: meters(2 * hull.half_beam()) },
    Figure { label: "Draft", value: draft },
    Figure { label: "Freeboard", value: freeboard },
    Figure { label: "Weight", value: tonnes(plan.design.weight) },
  ]
}

fn waterline_length(plan: Plan) -> Int {
  points = plan.points_of(:waterline)
  points[points.size - 1].x - points[0].x
}

// What stands beside a slider: a measurement, or else a word for each third of its travel.
pub fn reading(plan: Plan, dial: Dial) -> Text {
  hull = plan.lines.hull
  words = match dial {
    :length => return meters(hull.length)
    :width => return meters(2 * hull.half_beam())
    :depth => return meters(hull.depth())
    :fullness => ["lean", "rounded", "boxy"]
    :keel => ["shallow", "middling", "deep"]
    :sheer => ["gentle", "lively", "jaunty"]
    :bow_rake | :stern_rake => ["upright", "raked", "sweeping"]
    :bow_shape => ["sharp", "easy", "bluff"]
    :stern_shape => ["pointed", "round", "square"]
  }

  words[plan.design.setting(dial) * 3 / 101]
}

pub fn verdict(plan: Plan) -> Text {
  capacity = tonnes(plan.buoyancy.capacity())
  match plan.flotation {
    :afloat(draft) => "Afloat, {meters(draft * millimeter)} deep. She can weigh up to {capacity}."
    :swamped => "Swamped. Lighten her to {capacity}, or give her more hull."
  }
}
