// Saves that earlier versions of the page wrote, before a purchase recorded its invoice.
import test_tabs { BrowserTab, css, open_tab }
import ./helpers { reason_for, totals }
import ./saves { write_save }

with test_tabs

const purchase = "Buy the water heater"
const instant = `["brightwater_instant"]`

// Her groups are the Hot Water Rebate's 900, and the Instant Discount's 750.
const household = `"household":{"answers":{"given":[["tenure","owner"],["home","house"],`
  + `["built","from_2010"],["place","out_of_town"],["fuel","electricity"],`
  + `["supplier","brightwater"],["income","high_income"],["tax","non_filer"],`
  + `["installer","certified"]]},"work":{"planned":["water_heater"],"prices":[]},"left_out":[]}`

// Unticking a purchase used to leave its approvals and its discounts' names behind.
fn open_with_discounts_named(named: Str, is_ticked: Bool) -> BrowserTab {
  tick = if is_ticked { `,[{"buy":"water_heater"},["water_heater"]]` } else { "" }
  ticks = `"ticks":[["get_quotes",["water_heater"]]` + tick + "]"
  records = `"approved_in_time":[["water_heater",[]]],"discounts_named":[["water_heater",` + named
  tab = open_tab("/")
  write_save(tab, "\{{household},\"progress\":\{{ticks},{records}]]}}")
  tab.reload()
  tab
}

test "a discount that was named with no invoice is still counted, and its rival is warned of" {
  tab = open_with_discounts_named(instant, true)
  expect totals(tab) == ["$900", "$750"]
  tab.click("See the checklist for Group 1")

  // Her choice has been saved by now, along with the purchase as it was.
  for _ in 0..2 {
    expect tab.is_checked(purchase)
      and tab.texts(css(".caution")) == [
        "Brightwater Hot Water Rebate can't be combined with Brightwater Instant Discount, which you've already gone for. Choose another group.",
      ]
    tab.reload()
  }
}

test "a discount that needs no approval is lost if it wasn't named" {
  tab = open_with_discounts_named("[]", true)
  expect totals(tab) == ["$900"]
  tab.click("See the checklist for Group 1")
  tab.reload()
  expect tab.is_checked(purchase) and tab.count(css(".caution, .stages [role=alert]")) == 0
  expect reason_for(tab, "Brightwater Instant Discount")
    == "Ruled out because the work was bought first"
}

test "what an unticked purchase left behind counts for nothing" {
  tab = open_with_discounts_named(each(instant, "[]"), false)
  expect totals(tab) == ["$900", "$750"]
  tab.click("See the checklist for Group 1")
  expect not tab.is_checked(purchase) and tab.count(css(".caution, .stages [role=alert]")) == 0
}

test "a save from before there were checklists opens with its totals" {
  tab = open_tab("/")
  write_save(tab, "\{{household}}")
  expect totals(tab) == ["$900", "$750"]
}
