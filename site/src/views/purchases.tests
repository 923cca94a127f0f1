// What a ticked purchase does to her totals and her warnings.
import test_tabs { BrowserTab, css, open_tab }
import ../rules/catalog { Program }
import ./helpers { click_each, open_water_heater, tick_through }
import ./shopper { Shopper }

with test_tabs

// Each takes over a second.
const shoppers = 32

test "she's warned before she claims the rival of a discount that she took" {
  tab = open_water_heater()
  expect tab.texts(css("article .figure")) == ["$900", "$750"]
  click_each(tab, ["Choose Group 2", "Get written quotes", "Buy the water heater"])
  expect tab.count(css(".caution")) == 0

  click_each(tab, ["Compare", "Choose Group 1"])
  tab.reload()
  expect tab.texts(css(".clash")) == [
    "Brightwater Hot Water Rebate can't be combined with Brightwater Instant Discount, which you've already gone for.",
  ]
  expect tab.is_enabled("Claim Brightwater Hot Water Rebate")

  tab.click("Buy the water heater")
  expect tab.count(css(".clash")) == 0
}

test "whatever she does, each checklist warns of the rivals of every discount that she took" {
  set_time_limit(5m)
  var shopper = Shopper(u32(each(0..shoppers)))
  tab = shopper.open()
  for _ in 0..3 { shopper.wander(tab) }

  taken = shopper.purchases.values().flat_map(purchase => copy purchase.named)
  for rank in 1..=tab.count(css("article")) {
    members = tab.texts(css("#group-{rank} .program"))
    tab.click(css("#group-{rank} footer button"))
    for program in Program.all.filter(program => members.has(program.title())) {
      warning =
        tab.texts(css(".clash")).first_where(text => text.starts_with(program.title())) else ""
      for rival in program.rivals() {
        // A discount that needs approval can bring a warning by its application too.
        if taken.has(rival) or rival == :brightwater_instant {
          expect warning.contains(rival.title()) == taken.has(rival)
        }
      }
    }

    tab.click("Compare")
  }
}
