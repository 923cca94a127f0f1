// What a "Buy by" date does to her groups.
import clock { FakeClock }
import test_tabs { BrowserTab, css, open_tab, wait }
import ../navigation { Screen }
import ./helpers {
  apply_in_a_hurry, best_total, click_each, enter_date, january_11_ms, open_coop_member,
  open_hurried, reason_for, tick_through, totals, wait_until,
}

with test_tabs, Clock = FakeClock { ms: january_11_ms }

fn has_way_back(tab: BrowserTab, title: Str) -> Bool {
  click_each(tab, ["Programs", title])
  is_shown = tab.is_visible(
    "Applied in time? Clear your “Buy by” date, record the application, and then put the date back."
  )
  tab.click("Close")
  is_shown
}

test "a program that's too slow pays nothing for the job, and she's told why" {
  tab = open_hurried("2027-01-25")
  expect totals(tab) == ["$6,760", "$6,622", "$6,590"]
  expect reason_for(tab, "State Heat Pump Rebate")
    == "Ruled out as too slow for the heat pump (approval is expected on February 1, 2027)"
  expect reason_for(tab, "Older Home Retrofit Grant")
    == "Get approval before you buy. Too slow for the heat pump (approval is expected on March 8, 2027)"

  click_each(tab, ["Compare", "Choose Group 3"])
  expect tab.texts(css(".not-counted")) == [
    "Aid from Older Home Retrofit Grant isn't counted for the heat pump, since it's too slow: approval is expected on March 8, 2027.",
  ]

  tab.click("Compare")
  row = tab.texts(css(".working"))
    .find("Not counted, because it's too slow: approval is expected on March 8, 2027")
  expect tab.texts(css(".amount"))[row else panic("no such row")] == "$0"
}

test "Compare says when each job can be bought, and what waiting would bring" {
  tab = open_hurried("2027-01-25")
  tab.click("Compare")
  expect tab.texts(css("#group-1 .earliest")) == [
    "Buy the attic insulation From February 15, 2027",
    "Buy the draft sealing From February 15, 2027",
    "Buy the heat pump From January 25, 2027",
  ]
  expect tab.texts(css(".if-you-wait"))
    == ["If you could wait, you'd get $10,160, which is $3,400 more."]
}

test "a job that needs no approval can be bought now, with no dates at all" {
  tab = open_coop_member()
  expect totals(tab) == ["$4,050"]
  expect tab.texts(css(".earliest"))
    == ["Buy the heat pump From February 1, 2027", "Buy the water heater Now"]
}

test "she can buy once that job's approvals are in, and then waiting would bring no more" {
  set_time_limit(2m)
  tab = open_hurried("2027-01-25")
  apply_in_a_hurry(tab)
  wait_until("2027-01-25")
  tab.click("Compare")
  expect tab.texts(css("#group-1 .earliest"))[2] == "Buy the heat pump Now, once approved"

  click_each(tab, ["Checklist", "Get approval for Brightwater Cold-Climate Rebate"])
  expect tab.is_disabled("Buy the heat pump")
  tab.click("Get approval for Furnace Retirement Bonus")
  expect not tab.is_checked("Get approval for State Insulation Rebate")
  expect tab.is_disabled("Buy the attic insulation")

  tab.click("Buy the heat pump")
  expect totals(tab)[0] == "$6,760" and tab.count(css(".if-you-wait")) == 0
  expect tab.count(css("#group-1 .earliest")) == 2
}

test "she's told what waiting would bring even if her date leaves no aid at all" {
  tab = open_coop_member()
  enter_date(tab, "Buy by: Heat pump", "2027-01-31")
  click_each(tab, ["Programs", "Co-op Heat Pump Rebate", "Leave it out of my groups", "Compare"])
  expect tab.is_visible("No program is left for this work")
  expect tab.is_visible("If you could wait, you'd get $2,250, which is $2,250 more.")
}

test "the most that she could get leaves out what's too slow" {
  tab = open_hurried("2027-01-25")
  tab.click(css("#question-income .unsure input"))
  tab.click("Compare")
  expect tab.texts(css(".up-to")) == ["Depending on your answers, you could get up to $8,200."]
}

test "a day less loses the two-week programs, and clearing the date brings everything back" {
  tab = open_hurried("2027-01-24")
  expect totals(tab) == ["$5,772", "$5,285"]
  expect tab.count(css(".earliest", text: "Buy the heat pump Now")) == 2
  tab.click("Your home")
  if each(true, false) {
    tab.click("Clear Buy by: Heat pump")
  } else {
    enter_date(tab, "Buy by: Heat pump", "")
  }

  expect totals(tab) == ["$10,160", "$10,125", "$9,607"] and tab.count(css(".if-you-wait")) == 0
}

test "so does a day's delay, from midnight, with or without a reload" {
  tab = open_hurried("2027-01-25")
  wait(14h + 59m + 59s)
  expect totals(tab) == ["$6,760", "$6,622", "$6,590"]
  wait(2s)
  if each(false, true) { tab.reload() }
  expect tab.texts(css("article .figure")) == ["$5,772", "$5,285"]
}

test "the terms of a program that's ruled out as too slow give the way back, and it works" {
  set_time_limit(2m)
  (bonus, rebate) = ("Furnace Retirement Bonus", "Brightwater Cold-Climate Rebate")
  tab = open_hurried("2027-01-25")
  click_each(tab, ["Checklist", "Get written quotes"])
  wait_until("2027-01-12")
  expect tab.texts(css(".figure")) == ["$5,772"]
  expect has_way_back(tab, bonus) and not has_way_back(tab, "Weatherization Grant")

  // These are too slow as well, but her income rules out one, and the other still has two jobs.
  expect not has_way_back(tab, "Clean Heat Assist")
  expect not has_way_back(tab, "Older Home Retrofit Grant")

  click_each(tab, ["Your home", "Clear Buy by: Heat pump", "Checklist"])
  for title in [bonus, rebate] {
    tab.click("Apply for {title}")
    enter_date(tab, "Applied on: Apply for {title}", "2027-01-11")
  }

  tab.click("Your home")
  enter_date(tab, "Buy by: Heat pump", "2027-01-25")
  expect totals(tab)[0] == "$6,760" and not has_way_back(tab, bonus)
}

test "applications that went in on time stay counted, and she's told when her date has passed" {
  set_time_limit(2m)
  tab = open_hurried("2027-01-25")
  apply_in_a_hurry(tab)
  for date in ["2027-01-12", "2027-01-25", "2027-01-27"] {
    expect tab.count(css(".passed")) == 0
    wait_until(date)
    expect tab.texts(css(".figure")) == ["$6,760"]
  }

  for screen in Screen.all {
    tab.click(screen.label)
    expect tab.texts(css(".passed")) == [
      "Your “Buy by” date for the heat pump, January 25, 2027, has passed, so it counts as today.",
    ]
  }

  tick_through(tab, "Buy the heat pump")
  expect tab.count(css(".passed")) == 0
}

test "a paper that she ordered in time keeps its program, until it's overdue" {
  set_time_limit(2m)
  tab = open_hurried("2027-03-08")
  tab.click("Checklist")
  expect best_total(tab) == "$10,160"
  wait_until("2027-01-20")
  expect best_total(tab) == "$9,400"

  enter_date(tab, "Ordered on: Get a home energy assessment", "2027-01-11")
  expect best_total(tab) == "$10,160"
  wait_until("2027-01-25")
  expect best_total(tab) == "$10,160"
  wait_until("2027-01-26")
  expect best_total(tab) == "$9,400"
}

test "a program that has lost one job and is too slow for the other gives both reasons" {
  tab = open_hurried("2027-01-25")
  click_each(tab, ["Draft sealing", "Checklist"])
  tick_through(tab, "Buy the attic insulation")
  expect reason_for(tab, "Older Home Retrofit Grant")
    == "Ruled out as too slow for the heat pump (approval is expected on February 22, 2027). The rest was bought first"
  expect has_way_back(tab, "Older Home Retrofit Grant")
}

test "a date is kept while its job is out of the plan, and the first and last dates work" {
  tab = open_tab("/")
  tab.click("Heat pump")
  for date in ["2000-01-01", "9999-12-31"] {
    enter_date(tab, "Buy by: Heat pump", date)
    click_each(tab, ["Programs", "Compare", "Checklist", "Your home", "Heat pump"])
    expect tab.count(css(".passed")) == 0
    tab.reload()
    tab.click("Heat pump")
    expect tab.value("Buy by: Heat pump") == date
  }
}
