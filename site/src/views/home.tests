import test_tabs { css, open_tab }

with test_tabs

test "an answer moves a program into the firm total, and taking it back moves it out" {
  tab = open_tab("/")
  expect tab.is_visible("What could you get back?")
  for choice in ["Electrical panel", "Own", "Over $110,000", "2010 or later"] { tab.click(choice) }

  // The wiring rebate is 800, and the tax credit would be 30% of the other 2,000.
  unanswered: List<Text> = ["Best firm total", "$800 of $2,800", "$1,400 with possible programs"]
  expect tab.texts(css(".tally p")) == unanswered
  expect tab.texts(css(".counts")) == ["1 eligible, 1 possible, 17 set aside"]
  expect tab.attribute(css(".pip.possible"), "data-tip") == "Heat Pump Tax Credit: Possible"

  tab.click("File a return")
  expect tab.texts(css(".tally p")) == ["Best firm total", "$1,400 of $2,800"]
  expect tab.texts(css(".counts")) == ["2 eligible, 0 possible, 17 set aside"]

  tab.click(css("#question-tax .unsure input"))
  expect tab.texts(css(".tally p")) == unanswered
  expect not tab.is_checked("File a return")
}

test "each question says how many programs depend on it" {
  tab = open_tab("/")
  tab.click("Attic insulation")
  expect tab.texts(css("#question-model small")) == ["Makes no difference for now"]
  tab.click("Heat pump")
  expect tab.texts(css("#question-model small")) == ["2 programs depend on this"]
  tab.click("Rent")
  expect tab.texts(css("#question-model small")) == ["1 program depends on this"]
  tab.click("Standard")
  expect tab.texts(css("#question-model small")) == ["Answered"]
}

test "aid stops at the price that's typed" {
  tab = open_tab("/")
  for choice in ["Electrical panel", "Own", "File a return"] { tab.click(choice) }
  tab.type("Price of the electrical panel", "500")
  tab.press("enter")
  expect tab.texts(css(".tally p")) == ["Best firm total", "$500 of $500"]
}

test "answers given in two tabs are all kept" {
  (one, other) = (open_tab("/"), open_tab("/"))
  one.click("Electrical panel")
  other.click("Own")
  one.click("File a return")
  expect one.texts(css(".figure")) == ["$1,400"] and other.texts(css(".figure")) == ["$1,400"]
}
