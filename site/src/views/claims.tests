// Which purchases a claim covers, and which it waits for.
import clock { FakeClock }
import test_tabs { BrowserTab, css }
import ./helpers {
  click_each, come_back_on, enter_date, january_11_ms, last_days, open_coop_member, open_family,
  tick_through, why_reopened,
}
import ./saves { reload_without }

with test_tabs, Clock = FakeClock { ms: january_11_ms }

const grant = "Claim Older Home Retrofit Grant"
const gas_saver = "Claim Gas Saver Rebate"
const coop = "Claim Co-op Heat Pump Rebate"
const heat_pump = "Buy the heat pump"
const water_heater = "Buy the water heater"

// The family claims for its insulation while the Grant is too slow for its heat pump, which then
// turns out not to be urgent.
fn open_claimed_early() -> BrowserTab {
  tab = open_family()
  click_each(tab, ["Heat pump", "Compare", "Choose Group 2"])
  tick_through(tab, "Buy the draft sealing")
  click_each(tab, ["Your home", "Heat pump"])
  enter_date(tab, "Buy by: Heat pump", "2027-01-25")
  click_each(tab, ["Checklist", gas_saver, grant])
  click_each(tab, ["Your home", "Clear Buy by: Heat pump", "Checklist"])
  tab
}

test "a later purchase reopens the claims that are counted for it, and starts their days" {
  tab = come_back_on("2027-02-22", open_claimed_early())
  tick_through(tab, heat_pump)
  for _ in 0..2 {
    expect not tab.is_checked(grant) and tab.is_checked(gas_saver)
    expect why_reopened(tab)
      == [grant, "You did this before buying the heat pump, so it needs doing again."]
    expect last_days(tab).has("{grant}. Last day: June 22, 2027")
    expect tab.texts(css(".figure, .done-count")) == ["$10,125", "12 of 16 steps done"]
    tab.reload()
  }

  tick_through(tab, grant)
  expect tab.is_checked(grant) and why_reopened(tab) == []
}

test "a claim that a new job reopens takes no last day from the purchases that it covered" {
  tab = open_family()
  tab.click("Checklist")
  tick_through(tab, "Claim Insulation Tax Credit")
  later = come_back_on("2027-07-01", tab)
  click_each(later, ["Your home", "Electrical panel", "Checklist"])
  expect last_days(later) == [] and later.texts(css(".figure")) == ["$11,140"]

  tick_through(later, "Buy the electrical panel")
  expect last_days(later) == ["{grant}. Last day: October 29, 2027"]
}

test "a claim is done again once the later purchase is unticked" {
  tab = open_claimed_early()
  tick_through(tab, heat_pump)
  tab.click(heat_pump)
  expect tab.is_checked(grant) and why_reopened(tab) == []
}

test "correcting an invoice doesn't reopen a claim that covered it" {
  tab = open_family()
  tab.click("Checklist")
  tick_through(tab, grant)
  tab.click(heat_pump)
  expect tab.texts(css(".box > li:has(.out-of-order) .step")).has(grant)
  tab.click(heat_pump)
  expect tab.is_checked(grant) and tab.count(css(".out-of-order, .redo")) == 0
}

test "a claim that was saved with no record of its purchases is only reopened by a new job" {
  tab = open_claimed_early()
  reload_without(
    tab,
    "claimed",
    `[["gas_insulation",["attic","sealing"]],["deep_retrofit",["attic","sealing"]]]`,
  )
  tick_through(tab, heat_pump)
  expect tab.is_checked(grant)

  enter_date(tab, "Bought on: Buy the attic insulation", "2027-01-04")
  click_each(tab, ["Your home", "Wall insulation", "Checklist"])
  expect last_days(tab).has("{grant}. Last day: May 4, 2027")
}

// The family is with the Co-op, and plans just a heat pump, which can't wait, and a water heater.
fn open_hurried_with_coop(date: Str) -> BrowserTab {
  tab = open_family()
  click_each(tab, ["Valley Co-op", "Attic insulation", "Draft sealing", "Heat pump water heater"])
  enter_date(tab, "Buy by: Heat pump", date)
  tab.click("Checklist")
  tab
}

test "a claim doesn't wait for a job that can't be bought by its last day, which later reopens it" {
  tab = open_hurried_with_coop("2027-01-11")
  tab.click(heat_pump)
  expect tab.is_enabled(coop) and last_days(tab) == ["{coop}. Last day: February 25, 2027"]
  expect tab.texts(css(".figure")) == ["$4,920"]
  tab.click(coop)
  expect tab.is_checked(coop) and tab.count(css(".out-of-order, .redo")) == 0

  later = come_back_on("2027-03-08", tab)
  tick_through(later, "Get approval for Older Home Retrofit Grant")
  expect later.is_checked(coop) and later.count(css(".out-of-order, .redo")) == 0
  later.click(water_heater)
  expect why_reopened(later)
    == [coop, "You did this before buying the water heater, so it needs doing again."]
  expect last_days(later) == ["{coop}. Last day: April 22, 2027", "{grant}. Last day: July 6, 2027"]
  expect later.texts(css(".figure")) == ["$4,920"]
}

test "a claim still waits for a job that can be bought on its last day" {
  first = open_hurried_with_coop("2027-01-22")
  enter_date(first, "Ordered on: Get a home energy assessment", "2027-01-11")
  tab = come_back_on("2027-01-22", first)
  tab.click(heat_pump)
  expect tab.is_disabled(coop) and last_days(tab).has("{coop}. Last day: March 8, 2027")
  expect last_days(tab).has("{water_heater}. Last day: March 8, 2027")

  enter_date(tab, "Bought on: {heat_pump}", "2027-01-21")
  expect tab.is_enabled(coop) and last_days(tab) == ["{coop}. Last day: March 7, 2027"]
}

// The family, with the Co-op, buys just a heat pump, with the Grant's approval. On March 31 it adds
// a water heater, whose approval can't come until May 12, a day after the Grant's last day.
fn open_late_water_heater(has_claimed_from_coop: Bool) -> BrowserTab {
  first = open_family()
  click_each(first, ["Valley Co-op", "Attic insulation", "Draft sealing", "Checklist"])
  tick_through(first, if has_claimed_from_coop { coop } else { heat_pump })
  tab = come_back_on("2027-03-31", first)
  click_each(tab, ["Your home", "Heat pump water heater", "Checklist"])
  tab
}

test "a claim doesn't wait for another that's only open for a job that's out of reach" {
  tab = open_late_water_heater(true)
  expect not tab.is_checked(coop) and tab.is_disabled(coop)
  expect last_days(tab) == ["{grant}. Last day: May 11, 2027"]
  tab.click(grant)
  expect tab.is_checked(grant) and tab.count(css(".out-of-order")) == 0
}

test "a claim still waits for those that reduce it for a job that's bought" {
  tab = open_late_water_heater(false)
  for earlier in ["Claim Furnace Retirement Bonus", coop] {
    expect tab.is_disabled(grant)
    tab.click(earlier)
  }

  expect tab.is_enabled(grant)
}

test "an overdue claim doesn't wait for a job that she could buy today" {
  first = open_coop_member()
  first.click("Checklist")
  tick_through(first, heat_pump)
  on_last_day = come_back_on("2027-02-25", first)
  expect on_last_day.is_disabled(coop)
  expect come_back_on("2027-02-26", on_last_day).is_enabled(coop)
}
