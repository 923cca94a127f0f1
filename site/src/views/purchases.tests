// What a ticked purchase does to her totals and her warnings.
import test_tabs { BrowserTab, css, open_tab }
import ../rules/catalog { Program }
import ../rules/model
import ../rules/money { dollars }
import ./helpers { best_total, click_each, open_water_heater, tick_through }
import ./saves { read_save, reload_without, write_save }
import ./shopper { Shopper }

with test_tabs

// Each takes over a second.
const shoppers = 32

// The family says that it earns too much for most aid, buys in Group 1, and corrects its income.
fn open_corrected(last_purchase: Str, income: Str) -> BrowserTab {
  tab = open_tab("/")
  click_each(tab, ["Try an example", "A family in an older house", "Over $110,000", "Checklist"])
  tick_through(tab, last_purchase)
  click_each(tab, ["Your home", income, "Compare"])
  tab
}

fn ruled_out_by_purchases(tab: BrowserTab) -> List<Text> {
  tab.click("Programs")
  reasons = tab.texts(css(".reason"))
  var titles = List<Text>()
  for row, title in tab.texts(css(".program")) {
    if reasons[row] == "Ruled out because the work was bought first" { titles.push(title) }
  }

  titles.sorted()
}

test "a corrected answer brings no aid that had to be approved before her purchases" {
  tab = open_corrected("Buy the heat pump", "Under $50,000")
  if each(false, true) { tab.reload() }
  expect tab.texts(css("article .figure")) == ["$10,160"]
  expect best_total(tab) == "$10,160"

  tab.click("Checklist")
  expect tab.is_visible("Claim Older Home Retrofit Grant") and tab.is_visible("You pay $2,600.")
  expect tab.count(css(".caution, .out-of-order, .not-counted")) == 0

  // Others that she bought without, such as the Warm Seniors Fund, are ruled out by an answer.
  expect ruled_out_by_purchases(tab) == [
    "Brightwater Instant Discount",
    "Clean Heat Assist",
    "Gas Saver Rebate",
    "Millbrook Top-Up",
    "State Heat Pump Rebate",
    "State Insulation Rebate",
    "Weatherization Grant",
  ]
}

test "a program that has lost one job pays for the others, and later ones see that job as unpaid" {
  tab = open_corrected("Buy the attic insulation", "$50,000 to $110,000")
  expect tab.texts(css("article .figure")) == ["$10,712", "$10,384", "$10,363"]
  expect tab.texts(css("#group-1 .firm li")).has("Millbrook Top-Up $715")

  // Each job has the Retrofit Grant, the Top-Up and a credit. The heat pump has two rebates first.
  expect tab.texts(css(".amount"))
    == ["$910", "$0", "$507", "$280", "$52", "$140", "$1,600", "$1,200", "$3,570", "$663", "$1,790"]
  expect tab.texts(css(".working"))[1..3]
    == ["Not counted, because the work was bought first", "30% of the $1,690 still unpaid"]

  tab.click("Checklist")
  expect tab.texts(css(".not-counted")) == [
    "Aid from Millbrook Top-Up isn't counted for the attic insulation, since it was bought first.",
  ]
  expect tab.count(css(".out-of-order")) == 0
}

test "a claim doesn't name a program that has lost their only shared job" {
  tab = open_corrected("Buy the attic insulation", "$50,000 to $110,000")
  tab.click("Checklist")
  expect tab.texts(css(".detail")).last()
    == "Claim it on your next tax return. Declare any aid from Older Home Retrofit Grant and Millbrook Top-Up."

  click_each(tab, ["Your home", "Draft sealing", "Checklist"])
  expect tab.is_visible("Claim Millbrook Top-Up")
  expect tab.texts(css(".detail")).last()
    == "Claim it on your next tax return. Declare any aid from Older Home Retrofit Grant."
}

test "a later approval doesn't bring the aid back, and unticking the purchase does" {
  tab = open_corrected("Buy the attic insulation", "$50,000 to $110,000")
  click_each(tab, [
    "Checklist",
    "Get a proof of income letter",
    "Apply for Millbrook Top-Up",
    "Get approval for Millbrook Top-Up",
  ])
  expect tab.texts(css(".figure")) == ["$10,712"] and tab.count(css(".not-counted")) == 1

  for is_bought in [false, true] {
    tab.click("Buy the attic insulation")
    expect tab.is_checked("Buy the attic insulation") == is_bought
    expect tab.texts(css(".figure")) == ["$10,830"] and tab.count(css(".not-counted")) == 0
  }
}

test "a purchase loses the discount that its step didn't name, and can be unticked with no aid left" {
  tab = open_water_heater()
  click_each(tab, ["Checklist", "Get written quotes", "Buy the water heater", "Compare"])
  expect tab.texts(css("article .figure")) == ["$900"]
  expect ruled_out_by_purchases(tab) == ["Brightwater Instant Discount"]

  click_each(tab, ["Brightwater Hot Water Rebate", "Leave it out of my groups", "Checklist"])
  expect tab.is_visible("No program is left for this work")
  expect tab.is_checked("Buy the water heater")
  click_each(tab, ["Buy the water heater", "Compare"])
  expect tab.texts(css("article .figure")) == ["$750"]
}

test "a purchase counts, and can be unticked, while its job is out of the plan" {
  tab = open_water_heater()
  click_each(tab, ["Choose Group 2", "Get written quotes", "Buy the water heater"])
  expect not tab.is_visible("Already bought")

  click_each(tab, [
    "Your home",
    "Heat pump water heater",
    "Heat pump",
    "Cold-climate",
    "Compare",
    "Choose Group 1",
  ])
  expect tab.has_text(
    css(".clash"),
    "Cold-Climate Rebate can't be combined with Brightwater Instant",
  )
  expect tab.is_visible("Already bought")
  tab.click("Buy the water heater")
  expect tab.count(css(".clash")) == 0 and not tab.is_visible("Already bought")
}

test "a purchase that was saved with no record of its discounts neither loses nor claims one" {
  tab = open_water_heater()
  click_each(tab, ["Choose Group 2", "Get written quotes", "Buy the water heater", "Compare"])
  expect not read_save(tab).contains("lost")
  reload_without(tab, "discounts_named", `[["water_heater",["brightwater_instant"]]]`)
  expect tab.texts(css("article .figure")) == ["$900", "$750"]
  tab.click("Choose Group 1")
  expect tab.is_checked("Buy the water heater") and tab.count(css(".clash")) == 0
}

test "ticking a purchase that another tab has just ticked doesn't change what it had" {
  tab = open_water_heater()
  click_each(tab, ["Choose Group 2", "Get written quotes", "Buy the water heater"])
  with_discount = read_save(tab)
  click_each(tab, ["Buy the water heater", "Compare", "Choose Group 1"])
  write_save(tab, with_discount, is_heard: false)

  tab.click("Buy the water heater")
  expect tab.is_checked("Buy the water heater") and tab.count(css(".clash")) == 1
}

test "whatever she does, the totals are the model's, without the aid that her purchases have lost" {
  set_time_limit(5m)
  var shopper = Shopper(u32(each(0..shoppers)))
  tab = shopper.open()
  for _ in 0..3 {
    shopper.wander(tab)
    history = model.after_buying(shopper.purchases)
    totals = model.group_totals(shopper.household, history).map(total => dollars(total))
    has_no_aid = tab.count(css(".empty")) == 1
    expect totals == if has_no_aid { ["$0"] } else { tab.texts(css("article .figure")) }
  }
}

test "she's warned before she claims the rival of a discount that she took" {
  tab = open_water_heater()
  expect tab.texts(css("article .figure")) == ["$900", "$750"]
  click_each(tab, ["Choose Group 2", "Get written quotes", "Buy the water heater"])
  expect tab.count(css(".caution")) == 0

  click_each(tab, ["Compare", "Choose Group 1"])
  tab.reload()
  expect tab.texts(css(".caution")) == [
    "Brightwater Hot Water Rebate can't be combined with Brightwater Instant Discount, which you've already gone for. Choose another group.",
  ]
  expect tab.is_enabled("Claim Brightwater Hot Water Rebate")

  tab.click("Buy the water heater")
  expect tab.count(css(".clash")) == 0
}

test "whatever she does, each checklist warns of the rivals of every discount that she took" {
  set_time_limit(5m)
  var shopper = Shopper(u32(each(0..shoppers)))
  tab = shopper.open()
  for _ in 0..3 { shopper.wander(tab) }

  taken = shopper.purchases.values().flat_map(purchase => purchase.discounts.keys())
  for rank in 1..=tab.count(css("article")) {
    members = tab.texts(css("#group-{rank} .program"))
    tab.click(css("#group-{rank} footer button"))
    for program in Program.all.filter(program => members.has(program.title())) {
      warning =
        tab.texts(css(".clash")).first_where(text => text.starts_with(program.title())) else ""
      for rival in program.rivals() {
        // A discount that needs approval can bring a warning by its application too.
        if taken.has(rival) or rival == :brightwater_instant {
          expect warning.contains(rival.title()) == taken.has(rival)
        }
      }
    }

    tab.click("Compare")
  }
}
