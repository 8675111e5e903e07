import test_tabs { css, open_tab }

with test_tabs

test "both tabs fit a phone" {
  tab = open_tab("/")
  tab.resize(360, 740)
  for output in Output.all {
    tab.click(output.label)
    expect not tab.overflows_horizontally(css("html"))
  }
}

test "on a phone, the plan stays in sight of the last control" {
  tab = open_tab("/")
  tab.resize(390, 800)
  tab.click("Blueprint")
  expect tab.bounding_box(css(".sheet")).y >= 0.0
}

test "the page stands up to being used at random" {
  set_time_limit(120s)
  open_tab("/").run_random_steps(60)
}
