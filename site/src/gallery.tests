import test_tabs { BrowserTab, css, open_tab, role, wait }
import ./design { Design }
import ./test_helpers/drawings { number_in, slice }
import ./test_helpers/page { open_boat }

with test_tabs

// Returns where station 8 meets level 7 in the profile.
fn amidships(tab: BrowserTab) -> Spot {
  Spot { x: slice(tab, "profile", "station 8")[0].x, y: slice(tab, "profile", "level 7")[0].y }
}

const amidships_words = "Where station 8 meets level 7: 9.00 m from the bow, 3.00 m from the center, 2.77 m above the keel."

test "a crossing is marked on both of its slices, in the views that show their curves" {
  tab = open_tab("/")
  tab.click("Tug")
  spot = amidships(tab)
  tab.point_at(css(".glass"), spot.x + 3.0, spot.y - 2.0)
  expect tab.texts(css(".hint")) == [amidships_words] and tab.count(css(".glass circle")) == 3
  for (nth, aspect, name) in [(1, "half_breadth", "level 7"), (3, "body", "station 8")] {
    dot = css(".glass circle:nth-of-type({nth})")
    (x, y) = (number_in(tab.attribute(dot, "cx")), number_in(tab.attribute(dot, "cy")))
    expect slice(tab, aspect, name).any(on => (on.x - x).hypot(on.y - y) < 0.01)
  }

  tab.hover("Yacht")
  expect tab.count(css(".glass circle")) == 0
}

test "pointing still finds the right crossing when the plan is enlarged" {
  tab = open_tab("/")
  tab.click("Tug")
  tab.click("Zoom in")
  wait(1s)
  spot = amidships(tab)
  tab.point_at(css(".glass"), spot.x, spot.y)
  expect tab.texts(css(".hint")) == [amidships_words]
}

test "a touch leaves its mark, which doesn't outlive the waterline that it was on" {
  tab = open_tab("/")
  tab.finger_down(css(".glass"), amidships(tab).x, slice(tab, "profile", "the waterline")[0].y)
  tab.finger_up()
  expect tab.has_text(css(".hint"), "station 8 meets the waterline")
  tab.type("Weight", "330")
  expect not tab.has_text(css(".hint"), "waterline")
}

test "a crossing can be found with the keyboard alone" {
  tab = open_tab("/")
  tab.press_in("Tug", "enter")
  tab.type("Find a crossing", "station 8 meets level 7")
  tab.press("enter")
  expect tab.texts(css(".hint")) == [amidships_words] and tab.count(css(".glass circle")) == 3
}

test "whichever crossing a pointer can pick, the keyboard can pick by its slices' names" (
  design: Design,
  choice: u16,
) {
  set_time_limit(120s)

  // An address keeps a weight to ten kilograms.
  plan = Plan(Design { ..design, weight: design.weight / 10 * 10 })
  all = crossing.all_in(plan)
  slices = all[Int(choice) % all.size].slices

  // A level can meet a buttock twice, and each of those has to be on offer.
  for nth, wanted in all.filter(other => other.slices == slices) {
    tab = open_boat(plan.design)
    tab.paste("Find a crossing", slices.map(index => plan.names[index].label()).join(" meets "))
    for _ in 0..=nth { tab.press("down") }
    tab.press("enter")
    expect tab.texts(css(".hint")) == [wanted.describe(plan)]
    expect tab.count(css(".glass circle")) == 3
  }
}

test "a named crossing replaces a touch, follows the boat, and goes with her waterline" {
  tab = open_tab("/")
  tab.finger_down(css(".glass"), amidships(tab).x, amidships(tab).y)
  tab.finger_up()
  tab.type("Find a crossing", "Station 8 meets the waterline")
  expect tab.has_text(css(".hint"), "1.93 m above the keel")
  tab.type("Tug to yacht", "0")
  expect tab.has_text(css(".hint"), "2.06 m above the keel")
  tab.type("Weight", "330")
  expect tab.count(css(".glass circle")) == 0
}

test "the plan fills the wall, and is all in the window" {
  tab = open_tab("/")
  tab.resize(1440, 850)
  frame = tab.bounding_box(css(".sheet"))
  expect frame.width > 1000.0 and frame.y + frame.height < 850.0
}

test "where a level meets a buttock twice, the finder offers the aft crossing and then the forward" {
  (end, from_bow) = each(("aft", "12.23"), ("forward", "2.61"))
  tab = open_tab("/")
  tab.type("Find a crossing", "level 5 meets buttock 2")
  expect tab.texts(role(:option))
    == ["level 5 meets buttock 2, aft", "level 5 meets buttock 2, forward"]
  tab.click(role(:option, "level 5 meets buttock 2, {end}"))
  expect tab.texts(css(".hint")) == [
    "Where level 5 meets buttock 2: {from_bow} m from the bow, 0.75 m from the center, 1.77 m above the keel.",
  ]
}
