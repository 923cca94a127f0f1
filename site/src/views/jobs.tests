import test_tabs { BrowserTab, css, open_tab }

with test_tabs

test "a job starts at a typical price, and is colored in on the house" {
  tab = open_tab("/")
  expect tab.count(css(".part.planned")) == 0
  tab.click("Heat pump")
  expect tab.value("Price of the heat pump") == "14,000" and tab.is_visible("A typical price")
  expect tab.count(css(".part.planned")) == 1 and tab.count(css(".heat_pump.planned")) == 1
}

test "a quote is kept through unticking its job, and a reload" {
  tab = open_tab("/")
  tab.click("Heat pump")
  tab.type("Price of the heat pump", "$9500.75")
  tab.click("Heat pump")
  tab.reload()
  tab.click("Heat pump")
  expect tab.value("Price of the heat pump") == "9,500" and tab.is_visible("Your price")
}

test "a price that can't be read is explained, and the last good one stands" {
  tab = open_tab("/")
  tab.click("Heat pump")
  for mistake in ["12k", "", "0", "1000000"] {
    tab.type("Price of the heat pump", mistake)
    tab.press("enter")
    expect tab.value("Price of the heat pump") == mistake
    expect tab.is_visible("Enter $1 to $999,999. Until then we'll use $14,000.")
  }

  tab.type("Price of the heat pump", "12000")
  tab.press("enter")
  expect tab.value("Price of the heat pump") == "12,000" and tab.is_visible("Your price")
}

test "a price that she has just typed outlasts a reload" {
  tab = open_tab("/")
  tab.click("Heat pump")
  tab.type("Price of the heat pump", "9000")
  tab.reload()
  expect tab.value("Price of the heat pump") == "9,000"
}

test "she's told if she moves on from a price that couldn't be read" {
  tab = open_tab("/")
  tab.click("Heat pump")
  tab.type("Price of the heat pump", "9.200")
  tab.click("Compare groups")
  expect tab.is_visible(
    "“9.200” isn't a price we can read, so we're using $14,000 for the heat pump."
  )
}

type Exit = enter | tab_key | other_screen | back | reload | hide | close

// Types the panel's price in a browser of its own, and leaves the field in one of the ways that she
// can.
fn type_and_leave(text: Str, exit: Exit) -> BrowserTab {
  tab = open_tab("/?screen=programs", browser: "{text} {exit.name}")
  tab.click("Your home")
  tab.click("Electrical panel")
  tab.type("Price of the electrical panel", text)
  match exit {
    :enter => tab.press("enter")
    :tab_key => tab.press("tab")
    :other_screen => tab.click("Checklist")
    :back => tab.back()
    :reload => tab.reload()
    :hide => tab.hide()
    :close => tab.close()
  }

  tab
}

test "however she leaves a price's field, a good price is saved and no part of a bad one is" {
  set_time_limit(5m)
  for exit in Exit.all {
    for (text, saved) in [("1234", "1,234"), ("12k", "2,800")] {
      _ = type_and_leave(text, exit)
      later = open_tab("/", browser: "{text} {exit.name}")
      expect (exit, later.value("Price of the electrical panel")) == (exit, saved)
    }
  }
}

test "while the page stays open, a bad price is explained just once, wherever she is" {
  set_time_limit(2m)
  for exit in [Exit.enter, :tab_key, :other_screen, :back] {
    tab = type_and_leave("12k", exit)
    is_in_field = tab.is_visible("Enter $1 to $999,999. Until then we'll use $2,800.")
    is_in_toast = tab.is_visible(
      "“12k” isn't a price we can read, so we're using $2,800 for the electrical panel."
    )
    expect is_in_field != is_in_toast
  }
}

test "a price that she typed back as it was doesn't undo a later one from another tab" {
  (one, other) = (open_tab("/"), open_tab("/"))
  one.click("Heat pump")
  one.type("Price of the heat pump", "14,000")
  one.click("Own")
  other.type("Price of the heat pump", "9000")
  other.click("House")
  one.reload()
  expect one.value("Price of the heat pump") == "9,000"
}
