import test_tabs { css, open_tab }
import ./helpers { click_each }

with test_tabs

test "one example follows another with no question asked" {
  tab = open_tab("/?screen=compare")
  click_each(tab, ["Try an example", "A retiree in a mobile home"])
  expect tab.texts(css("article .figure")) == ["$10,325", "$10,025", "$9,550"]
  click_each(tab, ["Try an example", "A renter with questions still open"])
  expect tab.texts(css("article .figure")) == ["$2,000"]
  expect tab.is_visible("Worth answering")
  tab.click("Start over")
  expect tab.is_visible("What could you get back?")
}

test "her own entries are only replaced once she agrees, and a mistyped price goes with them" {
  tab = open_tab("/")
  click_each(tab, ["Heat pump", "Rent"])
  tab.type("Price of the heat pump", "lots")
  click_each(tab, ["Start over", "Cancel"])
  expect tab.is_checked("Rent")

  click_each(tab, ["Try an example", "A family in an older house", "Clear it"])
  expect tab.is_checked("Own") and tab.value("Price of the heat pump") == "13,000"
}
