// What both kinds of field do with an entry that's unfinished or mistyped.
import clock { FakeClock }
import test_tabs { css, open_tab }
import ./helpers { click_each, january_11_ms }

with test_tabs, Clock = FakeClock { ms: january_11_ms }

data Entries { field: Text, good: Text, bad: Text, warning: Text }

const entries: List<Entries> = [
  Entries {
    field: "Price of the heat pump",
    good: "9,000",
    bad: "12k",
    warning: "“12k” isn't a price we can read, so we're using $9,000 for the heat pump.",
  },
  Entries {
    field: "Buy by: Heat pump",
    good: "2027-02-01",
    bad: "1999-12-31",
    warning: "Heat pump: We can't take a date before 2000. Enter the year in four digits. We're still using February 1, 2027.",
  },
]

test "a mistake is forgotten once another tab has set the value" {
  Entries { field, good, bad, .. } = each(entries)
  (one, other) = (open_tab("/"), open_tab("/"))
  one.click("Heat pump")
  one.type(field, bad)
  one.press("enter")
  expect one.count(css(".job .danger:not(:empty)")) == 1

  other.type(field, good)
  other.press("enter")
  expect one.count(css(".job .danger:not(:empty)")) == 0 and one.value(field) == good
}

test "if its field goes while she's typing, a good entry is taken, and she's told of a bad one" {
  Entries { field, good, bad, warning } = each(entries)
  tab = open_tab("/?screen=programs")
  click_each(tab, ["Your home", "Heat pump"])
  for text in [good, bad] {
    tab.type(field, text)
    tab.back()
    expect tab.is_visible(warning) == (text == bad)
    tab.forward()
    expect tab.value(field) == good
  }
}
