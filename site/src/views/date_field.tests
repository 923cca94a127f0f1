import clock { FakeClock }
import test_tabs { BrowserTab, css, open_blank_tab, open_tab }
import ../rules/fixtures { january_11 }
import ./helpers {
  best_total, click_each, enter_date, january_11_ms, open_family, tick_through, wait_until,
}
import ./saves { read_save, write_save }

with test_tabs, Clock = FakeClock { ms: january_11_ms }

const bought = "Bought on: Buy the attic insulation"
const applied = "Applied on: Apply for Furnace Retirement Bonus"
const ordered = "Ordered on: Get a home energy assessment"

fn open_bought() -> BrowserTab {
  tab = open_family()
  tab.click("Checklist")
  tick_through(tab, "Buy the attic insulation")
  tab
}

fn refusals(tab: BrowserTab) -> List<Text> { tab.texts(css(".refusal:not(:empty)")) }

test "a tick records today, she can correct it, and unticking forgets it" {
  tab = open_bought()
  expect (tab.value(applied), tab.value(bought)) == ("2027-01-11", "2027-01-11")

  // A purchase keeps its approvals, even if it's dated before they were asked for.
  enter_date(tab, bought, "2026-12-30")
  tab.reload()
  expect tab.value(bought) == "2026-12-30" and tab.texts(css(".figure")) == ["$10,160"]
  expect tab.count(css(".out-of-order, .not-counted")) == 0

  tab.click("Buy the attic insulation")
  expect not tab.is_visible(bought)
  wait_until("2027-01-12")
  tab.click("Buy the attic insulation")
  expect (tab.value(applied), tab.value(bought)) == ("2027-01-11", "2027-01-12")
}

test "today is the date in her own time zone" {
  tab = open_blank_tab()
  tab.set_time_zone("Pacific/Honolulu")
  tab.visit("/?screen=checklist")
  click_each(tab, ["Try an example", "A family in an older house"])
  tick_through(tab, "Apply for Furnace Retirement Bonus")
  expect tab.value(applied) == "2027-01-10"
}

test "a date that's in the future, blank or half typed is refused, and the last good one stands" {
  set_time_limit(2m)
  tab = open_bought()
  for (date, reason) in [
    ("2027-01-12", "January 12, 2027 is after today."),
    ("", "A ticked step keeps its date until you untick it."),
  ] {
    enter_date(tab, bought, date)
    expect refusals(tab) == ["{reason} We're still using January 11, 2027."]
    expect tab.value(bought) == "2027-01-11"
  }

  tab.press_in(bought, "backspace")
  tab.click(css("h1"))
  expect refusals(tab)
    == ["That date is incomplete, or isn't in the calendar. We're still using January 11, 2027."]
  tab.reload()
  expect tab.value(bought) == "2027-01-11"
}

test "she can say when she ordered a paper, and take that back" {
  tab = open_family()
  tab.click("Checklist")
  enter_date(tab, ordered, "2027-01-12")
  expect refusals(tab) == ["January 12, 2027 is after today. We haven't saved it."]

  for date in ["2027-01-11", ""] {
    enter_date(tab, ordered, date)
    expect refusals(tab) == []
    tab.reload()
    expect tab.value(ordered) == date
  }
}

test "a date that she's still typing is taken when she leaves, or she's told why not" {
  tab = open_bought()
  tab.type(bought, "2027-01-04")
  if each(true, false) { tab.reload() } else { click_each(tab, ["Compare", "Checklist"]) }
  tab.type(bought, "2027-02-04")
  tab.click("Compare")
  expect tab.is_visible(
    "Buy the attic insulation: February 4, 2027 is after today. We're still using January 4, 2027."
  )
}

test "ticking a step that another tab has just ticked doesn't change its date" {
  tab = open_bought()
  enter_date(tab, bought, "2027-01-04")
  dated = read_save(tab)
  tab.click("Buy the attic insulation")
  write_save(tab, dated, is_heard: false)
  tab.click("Buy the attic insulation")
  expect tab.value(bought) == "2027-01-04"
}

test "dates from two tabs are all kept, and one can't date a step that the other has unticked" {
  one = open_bought()
  other = open_tab("/")
  enter_date(other, "Buy by: Heat pump", "2027-02-01")
  enter_date(one, bought, "2027-01-04")
  other.reload()
  expect other.value("Buy by: Heat pump") == "2027-02-01" and one.value(bought) == "2027-01-04"

  ticked = read_save(one)
  one.click("Buy the attic insulation")
  unticked = read_save(one)
  write_save(one, ticked)
  write_save(one, unticked, is_heard: false)
  enter_date(one, bought, "2027-01-05")
  expect read_save(one) == unticked
}

test "a half-typed date in a blank field is explained just once" {
  set_time_limit(2m)
  tab = open_family()
  tab.press_in("Buy by: Heat pump", "3")
  tab.click(css("h1"))
  expect refusals(tab)
    == ["That date is incomplete, or isn't in the calendar. We haven't saved it."]
  expect not tab.screen().contains("[Dismiss")
}

// The simulated browser sets a date at once, where a real one passes through others on the way.
test "a date that's typed a key at a time leaves no part of itself behind if it's refused" {
  set_time_limit(2m)
  tab = open_bought()
  tab.focus(bought)
  for key in each(["0", "1", "2", "6"], ["0", "2", "3", "0"]) { tab.press(key) }
  tab.click(css("h1"))
  expect refusals(tab).size == 1
  tab.reload()
  expect tab.value(bought) == "2027-01-11"
}

const too_early = "We can't take a date before 2000. Enter the year in four digits."

test "a two-digit year is refused, so that it can't make slow aid firm" {
  set_time_limit(2m)
  (grant, buy_by) = ("Applied on: Apply for Older Home Retrofit Grant", "Buy by: Heat pump")
  tab = open_family()
  tab.click("Checklist")
  tick_through(tab, "Apply for Older Home Retrofit Grant")
  tab.focus(grant)
  for key in ["0", "1", "1", "0", "2", "7", "enter"] { tab.press(key) }
  expect refusals(tab) == ["{too_early} We're still using January 11, 2027."]
  expect tab.value(grant) == "2027-01-11"

  enter_date(tab, grant, "1999-12-31")
  expect refusals(tab) == ["{too_early} We're still using January 11, 2027."]
  expect tab.value(grant) == "2027-01-11"

  tab.click("Your home")
  enter_date(tab, buy_by, "0027-03-08")
  expect refusals(tab) == ["{too_early} We haven't saved it."]
  expect tab.value(buy_by) == "" and best_total(tab) == "$10,160"
  enter_date(tab, buy_by, "2027-01-25")
  expect best_total(tab) == "$6,760"

  tab.click("Checklist")
  enter_date(tab, grant, "2000-01-01")
  expect refusals(tab) == [] and best_total(tab) == "$10,160"
}

test "every date field refuses a date before 2000" {
  tab = open_bought()
  tab.click("Get a home energy assessment")
  field = each(ordered, applied, bought, "Buy by: Heat pump")
  if field.starts_with("Buy by") { tab.click("Your home") }
  enter_date(tab, field, "2027-01-04")
  for date in ["0001-01-01", "0027-01-04", "1999-12-31"] {
    enter_date(tab, field, date)
    expect refusals(tab) == ["{too_early} We're still using January 4, 2027."]
    expect tab.value(field) == "2027-01-04"
  }

  enter_date(tab, field, "2000-01-01")
  tab.reload()
  expect tab.value(field) == "2000-01-01"
}

test "an older save opens with its dates from the year 1, and she can correct them" {
  tab = open_bought()
  tab.click("Your home")
  enter_date(tab, "Buy by: Heat pump", "2027-01-11")
  saved = read_save(tab)
  write_save(tab, saved.replace("{january_11}", "-719162"))
  tab.reload()
  expect tab.value("Buy by: Heat pump") == "0001-01-01"
  click_each(tab, ["Clear Buy by: Heat pump", "Programs", "Compare", "Checklist"])
  expect (tab.value(applied), tab.value(bought)) == ("0001-01-01", "0001-01-01")
  expect tab.texts(css(".figure")) == ["$10,160"] and refusals(tab) == []

  enter_date(tab, bought, "2027-01-04")
  tab.reload()
  expect (tab.value(applied), tab.value(bought)) == ("0001-01-01", "2027-01-04")
}
