import test_tabs { BrowserTab, css, open_tab }
import ./helpers { click_each, open_older_house }
import ./saves { read_save, reload_without, write_save }

with test_tabs

// Her only firm program is the state's insulation rebate.
fn open_checklist() -> BrowserTab {
  tab = open_tab("/")
  click_each(tab, [
    "Attic insulation", "Rent", "Apartment", "1980 to 2009", "Outside Millbrook", "Oil",
    "Over $110,000", "Checklist",
  ])
  tab
}

// She has then ticked the steps up to that approval.
fn open_attic_approved() -> BrowserTab {
  tab = open_checklist()
  click_each(tab, [
    "Get written quotes",
    "Get a home energy assessment",
    "Apply for State Insulation Rebate",
  ])
  expect tab.is_disabled("Buy the attic insulation")
  tab.click("Get approval for State Insulation Rebate")
  tab
}

test "every approval comes before the first purchase, even one that's only possible" {
  tab = open_older_house()
  click_each(tab, ["Compare", "Choose Group 3"])
  expect tab.texts(css(".step")) == [
    "Get written quotes",
    "Get a home energy assessment",
    "Get a proof of income letter",
    "Apply for Older Home Retrofit Grant",
    "Apply for Furnace Retirement Bonus",
    "Apply for Millbrook Top-Up",
    "Get approval for Furnace Retirement Bonus",
    "Get approval for Millbrook Top-Up",
    "Get approval for Older Home Retrofit Grant",
    "Buy the attic insulation",
    "Buy the heat pump",
    "Claim Furnace Retirement Bonus",
    "Claim Older Home Retrofit Grant",
    "Claim Millbrook Top-Up",
    "Claim Heat Pump Tax Credit",
    "Claim Insulation Tax Credit",
  ]

  expect tab.count(css("li .badge")) == 3 and tab.texts(css(".figure")) == ["$9,475"]
  expect tab.texts(css(".detail"))[9..13] == [
    "You pay $2,400.",
    "You pay $13,250. Check that the invoice takes off $750 for Brightwater Instant Discount.",
    "Send the invoice to Clean Air District within 30 days of buying.",
    "Send the invoice to State Energy Office within 120 days of buying. Declare any aid from Brightwater Instant Discount and Furnace Retirement Bonus.",
  ]

  expect tab.has_text(
    css(".at-stake"),
    "for Weatherization Grant, Clean Heat Assist and Millbrook Top-Up.",
  )
}

test "an approval unlocks the purchase, and taking it back afterward is flagged" {
  tab = open_attic_approved()
  tab.click("Buy the attic insulation")
  tab.reload()
  expect tab.texts(css(".done-count")) == ["5 of 6 steps done"]
    and tab.count(css(".out-of-order")) == 0

  tab.click("Get approval for State Insulation Rebate")
  expect tab.has_text(
    css(".out-of-order"),
    "Done before “Get approval for State Insulation Rebate”.",
  )
  expect tab.texts(css(".figure")) == ["$960"]
}

test "she isn't sent for an approval that would come after her only purchase" {
  tab = open_attic_approved()
  click_each(tab, ["Buy the attic insulation", "Your home", "Gas", "Checklist"])
  tab.reload()
  expect not tab.is_visible("Apply for Gas Saver Rebate") and tab.texts(css(".figure")) == ["$960"]

  // If she hadn't really bought yet, she can get it and tick the purchase again.
  click_each(tab, [
    "Buy the attic insulation",
    "Apply for Gas Saver Rebate",
    "Get approval for Gas Saver Rebate",
    "Buy the attic insulation",
  ])
  expect tab.texts(css(".figure")) == ["$2,160"]
  expect tab.is_checked("Buy the attic insulation") and tab.count(css(".out-of-order")) == 0
}

test "a purchase that was saved with no record of its approvals isn't called early" {
  tab = open_attic_approved()
  tab.click("Buy the attic insulation")
  reload_without(tab, "approved_in_time", `[["attic",["state_insulation"]]]`)
  expect tab.is_checked("Buy the attic insulation") and tab.count(css(".out-of-order")) == 0

  // Nor does it lose any aid, though she's warned of an approval that she hasn't got.
  click_each(tab, ["Your home", "Gas", "Checklist"])
  expect tab.texts(css(".figure")) == ["$2,160"]
  expect tab.has_text(css(".out-of-order"), "“Get approval for Gas Saver Rebate”.")
}

test "an approval doesn't cover a job that's added later" {
  tab = open_attic_approved()
  click_each(tab, ["Your home", "Wall insulation", "Checklist"])
  expect tab.is_disabled("Buy the wall insulation") and tab.count(css(".redo")) == 3
  expect tab.is_checked("Get a home energy assessment")
  expect tab.is_enabled("Buy the attic insulation")

  click_each(tab, ["Your home", "Wall insulation", "Checklist"])
  expect tab.texts(css(".done-count")) == ["4 of 6 steps done"]
}

test "adding a job doesn't say that aid for the finished one may be lost" {
  tab = open_attic_approved()
  click_each(tab, ["Buy the attic insulation", "Your home", "Wall insulation", "Checklist"])
  expect tab.is_checked("Buy the attic insulation") and tab.count(css(".out-of-order")) == 0

  click_each(tab, [
    "Your home",
    "Wall insulation",
    "Heat pump",
    "Brightwater Electric",
    "Checklist",
  ])
  expect tab.is_visible("Get approval for Brightwater Cold-Climate Rebate")
  expect tab.is_checked("Apply for State Insulation Rebate")
  expect tab.is_disabled("Buy the heat pump") and tab.count(css(".out-of-order")) == 0
}

test "she's told when an answer changes her group, and its new approval locks the purchase" {
  notice = "The group that you chose has changed, so this list is for the closest one now."
  tab = open_attic_approved()
  click_each(tab, ["Your home", "Gas", "Checklist"])
  expect tab.is_visible(notice) and tab.is_disabled("Buy the attic insulation")
  tab.click("Use this group")
  expect not tab.is_visible(notice)
}

test "her group stays hers when she qualifies for what it hoped for" {
  tab = open_older_house()
  click_each(tab, ["Compare", "Choose Group 2"])
  steps = tab.texts(css(".step"))
  click_each(tab, ["Your home", "$50,000 to $110,000", "Checklist"])
  tab.reload()
  expect tab.texts(css(".step")) == steps and tab.count(css(".caution")) == 0
}

test "going without one program doesn't move her to a group that excludes her others" {
  tab = open_older_house()
  click_each(tab, ["Compare", "Choose Group 2", "Go without Brightwater Cold-Climate Rebate"])
  steps = tab.texts(css(".step"))
  expect steps.has("Apply for Gas Saver Rebate")
  expect not steps.has("Apply for Furnace Retirement Bonus")

  tab.click("Use this group")
  expect tab.texts(css(".step")) == steps and not tab.is_visible("Use this group")
}

// The Older Home Retrofit Grant is her best, and it excludes the State Wiring Rebate.
fn open_applied_for_grant() -> BrowserTab {
  tab = open_tab("/")
  click_each(tab, [
    "Electrical panel", "Own", "House", "Before 1980", "Certified", "Over $110,000", "Don't file",
    "Checklist", "Get written quotes", "Get a home energy assessment",
    "Apply for Older Home Retrofit Grant",
  ])
  tab
}

test "she's warned before she claims the rival of a program that she has claimed" {
  tab = open_applied_for_grant()
  click_each(tab, [
    "Get approval for Older Home Retrofit Grant",
    "Buy the electrical panel",
    "Claim Older Home Retrofit Grant",
  ])
  expect tab.count(css(".caution")) == 0

  click_each(tab, ["Compare", "Choose Group 2"])
  expect tab.texts(css(".caution")) == [
    "State Wiring Rebate can't be combined with Older Home Retrofit Grant, which you've already gone for. Choose another group. Or withdraw what you sent, and leave that out under Programs.",
  ]
}

test "the warning of a rival goes once her application is left out or ruled out" {
  tab = open_applied_for_grant()
  click_each(tab, ["Compare", "Choose Group 2"])
  expect tab.count(css(".clash")) == 1

  if each(true, false) {
    click_each(tab, ["Programs", "Older Home Retrofit Grant", "Leave it out of my groups"])
  } else {
    click_each(tab, ["Your home", "Not certified"])
  }

  tab.click("Checklist")
  expect tab.is_visible("Claim State Wiring Rebate") and tab.count(css(".clash")) == 0
}

test "a possible discount is at stake too, though it needs no approval" {
  tab = open_tab("/")
  click_each(tab, ["Heat pump water heater", "Rent", "Over $110,000", "Checklist"])
  expect tab.has_text(css(".at-stake"), "too late for Brightwater Instant Discount.")
  click_each(tab, ["Answer them", "Valley Co-op", "Checklist"])
  expect tab.count(css(".at-stake")) == 0
}

test "each tick unlocks just the next step" {
  tab = open_checklist()
  steps = tab.texts(css(".step"))
  expect steps.size == 6

  // The quotes and the assessment don't wait for each other.
  tab.click("Get written quotes")
  for next in 1..steps.size {
    expect steps.filter(step => tab.is_disabled(step)) == steps[next + 1..]
    tab.click(steps[next])
  }

  expect tab.texts(css(".done-count")) == ["6 of 6 steps done"]
}

test "ticks from two tabs are all kept, and an untick in one locks the purchase in the other" {
  one = open_attic_approved()
  other = open_tab("/?screen=checklist")
  expect other.is_enabled("Buy the attic insulation")
  one.click("Get approval for State Insulation Rebate")
  expect other.is_disabled("Buy the attic insulation")

  other.click("Get approval for State Insulation Rebate")
  one.click("Buy the attic insulation")
  expect other.texts(css(".done-count")) == ["5 of 6 steps done"]
}

test "a purchase isn't ticked if another tab has just taken back its approval" {
  tab = open_attic_approved()
  approved = read_save(tab)
  tab.click("Get approval for State Insulation Rebate")
  taken_back = read_save(tab)
  write_save(tab, approved)
  write_save(tab, taken_back, is_heard: false)

  tab.click("Buy the attic insulation")
  expect not tab.is_checked("Buy the attic insulation")
  expect tab.texts(css(".done-count")) == ["3 of 6 steps done"]
}

test "with no work planned, there's no checklist" {
  tab = open_tab("/?screen=checklist")
  expect tab.is_visible("Tell us what you're planning first") and tab.count(css(".step")) == 0
}
