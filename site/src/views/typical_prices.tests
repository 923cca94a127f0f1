import test_tabs { BrowserTab, css, open_tab }
import ../rules/examples { Example }
import ./helpers { click_each, open_water_heater }

with test_tabs

const of_water_heater =
  "The water heater has a typical price, so your quotes may change these figures."

fn expect_notes(tab: BrowserTab, notes: [Text]) {
  for screen in ["Compare", "Checklist"] {
    tab.click(screen)
    expect tab.texts(css(".typical")) == notes
  }
}

test "Compare and the checklist name each planned job until she enters its price" {
  tab = open_water_heater()
  expect_notes(tab, [of_water_heater])

  tab.click("Your home")
  tab.type("Price of the water heater", "3,000")
  expect_notes(tab, [])

  click_each(tab, ["Your home", "Electrical panel", "Attic insulation"])
  expect_notes(tab, [
    "The attic insulation and electrical panel have typical prices, so your quotes may change these figures.",
  ])
}

test "the note is printed" {
  set_time_limit(120s)
  tab = open_water_heater()
  tab.click(each("Compare", "Checklist"))
  tab.set_printing(true)
  expect tab.is_visible(of_water_heater) and not tab.is_visible("Start over")
}

test "the examples have a quote for every job" {
  tab = open_tab("/")
  click_each(tab, ["Try an example", each(Example.all).label])
  expect_notes(tab, [])
}
