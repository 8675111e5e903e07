import test_tabs { css, open_tab }
import ./test_helpers/page { expect_layers, go_to_workshop, has_step }

with test_tabs

test "both tabs fit a phone" {
  tab = open_tab("/")
  tab.resize(360, 740)
  for output in Output.all {
    tab.click(output.label)
    expect not tab.overflows_horizontally(css("html"))
  }
}

test "on a phone, the plan stays in sight of the last control" {
  tab = open_tab("/")
  tab.resize(390, 800)
  tab.click("Blueprint")
  expect tab.bounding_box(css(".sheet")).y >= 0.0
}

test "the page stands up to being used at random" {
  set_time_limit(120s)
  open_tab("/").run_random_steps(60)
}

test "the trawler's panel, plan and model show the figures of README.md's example" {
  tab = open_tab("/")
  tab.click("Trawler")
  expect tab.address()
    == "/?name=Marigold&shape=40-55-60-55-25-90-28-60-15-5&kg=58000&paper=parchment&cm=24&card=30"
  expect tab.texts(css(".verdict")) == ["Afloat, 2.13 m deep. She can weigh up to 98.5 t."]
  expect tab.texts(css(".boat-kind")) == ["THE LINES OF A TRAWLER"]
  expect tab.texts(css(".particulars text")).join(" ")
    == "LENGTH 16.00 m WATERLINE 14.89 m BEAM 4.82 m DRAFT 2.13 m FREEBOARD 0.76 m WEIGHT 58 t"

  go_to_workshop(tab)
  expect_layers(tab, 20)
  expect tab.count(css(".piece")) == 22 and tab.count(css(".template-sheet")) == 4
  expect tab.texts(css(".bill, .real-length")) == [
    "20 layers make a stack 60 mm high, at a scale of 1:66.7. The templates take 4 sheets of A4 or Letter.",
    "She comes out 239 mm long.",
  ]
  expect has_step(tab, "Her waterline is 32 mm above the keel. Paint layers 1 to 11 dark red.")
}
