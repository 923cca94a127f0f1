// Whole visits, each of which brings several rules together. The first is README.md's example.
import clock { FakeClock }
import test_tabs { BrowserTab, css }
import ./helpers {
  best_total, buy_unsure_of_installer, buy_with_wrong_income, click_each, come_back_on, detail_of,
  enter_date, january_11_ms, last_days, open_family, open_retiree, reason_for, tick_through, totals,
  why_reopened,
}

with test_tabs, Clock = FakeClock { ms: january_11_ms }

const assist = "Clean Heat Assist"
const grant = "Claim Older Home Retrofit Grant"
const coop = "Claim Co-op Heat Pump Rebate"

fn open_steps(tab: BrowserTab) -> List<Text> {
  tab.texts(css(".step")).filter(step => not tab.is_checked(step))
}

test "the family compares three groups, and gets a checklist with its approvals first" {
  tab = open_family()
  expect tab.texts(css(".tally p")) == ["Best firm total", "$10,160 of $16,400"]
  expect totals(tab) == ["$10,160", "$10,125", "$9,607"]
  expect tab.texts(css("#group-1 .firm li")) == [
    "Brightwater Cold-Climate Rebate $1,600",
    "Furnace Retirement Bonus $1,200",
    "Older Home Retrofit Grant $4,760",
    "Heat Pump Tax Credit $1,989",
    "Insulation Tax Credit $611",
  ]

  tab.click("See the checklist for Group 1")
  steps = tab.texts(css(".step"))
  expect steps.size == 16
    and steps[..9] == [
      "Get written quotes",
      "Get a home energy assessment",
      "Apply for Older Home Retrofit Grant",
      "Apply for Brightwater Cold-Climate Rebate",
      "Apply for Furnace Retirement Bonus",
      "Get approval for Brightwater Cold-Climate Rebate",
      "Get approval for Furnace Retirement Bonus",
      "Get approval for Older Home Retrofit Grant",
      "Buy the attic insulation",
    ]

  expect steps.filter(step => tab.is_enabled(step)) == steps[..2]
  click_each(tab, ["Get written quotes", "Get a home energy assessment"])
  expect steps.filter(step => tab.is_enabled(step)) == steps[..5]
}

fn enter_amount(tab: BrowserTab, job: Str, amount: Str) {
  click_each(tab, ["Checklist", "Enter approved amounts for {assist}"])
  tab.type("Approved amount for the {job}", amount)
  tab.click("Close")
}

test "our estimate for one job cuts her amount for another, until she enters both" {
  tab = open_retiree()
  click_each(tab, ["Attic insulation", "Heat pump water heater"])
  tab.type("Price of the heat pump", "13,000")
  tab.click("Checklist")
  tick_through(tab, "Get approval for {assist}")
  enter_amount(tab, "water heater", "2,240")
  expect best_total(tab) == "$11,900"
    and detail_of(tab, "Buy the water heater") == "You pay $3,200."
  tab.click("Compare")
  expect tab.is_visible("Approved at $2,240, cut by its $9,000 cap")

  enter_amount(tab, "heat pump", "6,760")
  expect best_total(tab) == "$12,300"
  expect detail_of(tab, "Buy the water heater")
    == "You pay $960. Check that the invoice takes off $2,240 for {assist}."
}

test "a purchase that's dated before her applications loses nothing, and moves her last days" {
  tab = open_family()
  tab.click("Checklist")
  tick_through(tab, "Buy the heat pump")
  enter_date(tab, "Bought on: Buy the heat pump", "2027-01-02")
  expect best_total(tab) == "$10,160" and tab.count(css(".caution, .stages [role=alert]")) == 0
  expect last_days(tab) == [
    "Claim Furnace Retirement Bonus. Last day: February 1, 2027",
    "Claim Brightwater Cold-Climate Rebate. Last day: March 3, 2027",
    "{grant}. Last day: May 2, 2027",
  ]
}

test "a job that's added and bought after her claims reopens them as added" {
  tab = open_family()
  tab.click("Checklist")
  tick_through(tab, "Claim Insulation Tax Credit")
  click_each(tab, ["Your home", "Electrical panel", "Checklist"])
  tick_through(tab, "Buy the electrical panel")

  credit = "Claim Heat Pump Tax Credit"
  added = "You did this before adding the electrical panel, so it needs doing again."
  expect best_total(tab) == "$11,140" and open_steps(tab) == [grant, credit]
  expect why_reopened(tab) == [grant, added, credit, added]
  expect last_days(tab) == ["{grant}. Last day: May 11, 2027"]
}

test "a claim that's locked past its last day can be ticked while the new job is out of the plan" {
  first = open_family()
  click_each(first, ["Valley Co-op", "Draft sealing", "Checklist"])
  tick_through(first, "Buy the attic insulation")
  tab = come_back_on("2027-03-31", first)
  click_each(tab, ["Buy the heat pump", "Your home", "Heat pump water heater", "Checklist"])
  expect best_total(tab) == "$11,391"
  for claim_step in [coop, grant] {
    expect tab.is_disabled(claim_step)
    expect last_days(tab).has("{claim_step}. Last day: May 11, 2027")
  }

  expect last_days(tab)[0] == "Get written quotes. Last day: March 30, 2027 Overdue"

  click_each(tab, ["Your home", "Heat pump water heater", "Checklist"])
  tick_through(tab, grant)
  expect tab.is_checked(coop) and tab.is_checked(grant)

  click_each(tab, ["Your home", "Heat pump water heater", "Checklist"])
  expect not tab.is_checked(coop) and not tab.is_checked(grant) and last_days(tab) == []
}

test "if a slow program has lost jobs in both ways, the rest was bought first, and none is named" {
  tab = open_retiree()
  click_each(tab, ["Attic insulation", "Heat pump", "Heat pump water heater"])
  buy_with_wrong_income(tab, "Buy the water heater")
  click_each(tab, ["Programs", "Mobile Home Heating Grant", "Leave it out of my groups"])
  click_each(tab, ["Your home", "Heat pump"])
  buy_unsure_of_installer(tab, "Buy the heat pump")
  tab.click("Electrical panel")
  enter_date(tab, "Buy by: Electrical panel", "2027-01-25")

  slow =
    "Ruled out as too slow for the electrical panel (approval is expected on February 15, 2027)"
  expect reason_for(tab, assist) == "{slow}. The rest was bought first"
  click_each(tab, ["Your home", "Heat pump water heater"])
  expect reason_for(tab, assist) == "{slow}. The rest had no discount on your invoice"
}
