// What a ticked purchase does to her totals and her warnings.
import test_tabs { BrowserTab, css, open_tab }
import ./helpers { click_each, open_water_heater, tick_through }

with test_tabs

test "she's warned before she claims the rival of a discount that she took" {
  tab = open_water_heater()
  expect tab.texts(css("article .figure")) == ["$900", "$750"]
  click_each(tab, ["Choose Group 2", "Get written quotes", "Buy the water heater"])
  expect tab.count(css(".caution")) == 0

  click_each(tab, ["Compare", "Choose Group 1"])
  tab.reload()
  expect tab.texts(css(".clash")) == [
    "Brightwater Hot Water Rebate can't be combined with Brightwater Instant Discount, which you've already gone for.",
  ]
  expect tab.is_enabled("Claim Brightwater Hot Water Rebate")

  tab.click("Buy the water heater")
  expect tab.count(css(".clash")) == 0
}
