import test_tabs { css, open_tab, wait }

with test_tabs

test "programs are listed by status, each with its reason and what it's worth" {
  tab = open_tab("/")
  for choice in ["Electrical panel", "Own", "Over $110,000", "House"] { tab.click(choice) }
  tab.click("Programs")

  expect tab.count(css(".program")) == 19
  expect tab.texts(css(".program"))[..4] == [
    "State Wiring Rebate",
    "Older Home Retrofit Grant",
    "Heat Pump Tax Credit",
    "Clean Heat Assist",
  ]
  expect tab.texts(css("td .badge"))[..6]
    == ["Eligible", "Possible", "Possible", "Not eligible", "Not eligible", "For other work"]
  expect tab.texts(css(".worth")) == ["$800", "$980", "$840"]
  expect tab.texts(css(".reason"))[..6] == [
    "No approval needed",
    "Depends on year built and installer",
    "Depends on tax return",
    "Ruled out by household income",
    "Ruled out by household income",
    "Covers attic insulation, wall insulation and draft sealing",
  ]
}

test "the search finds an office's programs" {
  tab = open_tab("/?screen=programs")
  tab.type(css("input[type=search]"), "northfield")
  wait(1s)
  expect tab.texts(css(".program")) == ["Gas Saver Rebate"]
}

test "Back returns to the last screen, and an unknown one opens the first" {
  tab = open_tab("/?screen=nonsense")
  tab.click("Programs")
  expect not tab.is_visible("What work are you planning?")
  tab.back()
  expect tab.is_visible("What work are you planning?")
}
