import test_tabs { css, open_tab, role }
import ./helpers { click_each, open_older_house }

with test_tabs

test "each payment is explained, job by job, without changing her choice" {
  tab = open_older_house()
  tab.click("Compare")
  tab.click(role(:button, "Group 2"))
  expect tab.texts(css(".working")) == [
    "50% of $2,400",
    "35% of the $1,200 still unpaid",
    "30% of the $780 still unpaid",
    "A flat $1,600",
    "35% of the $12,400 still unpaid",
    "30% of the $8,060 still unpaid, cut by its $2,000 cap",
  ]

  expect tab.texts(css(".amount")) == ["$1,200", "$420", "$234", "$1,600", "$4,340", "$2,000"]
  expect tab.texts(css(".left")) == ["$1,200", "$780", "$546", "$12,400", "$8,060", "$6,060"]
  expect tab.texts(css(".sum"))
    == ["$16,400 of work, less $9,794 of firm aid, leaves you $6,606 to pay."]
  expect tab.texts(css(".chosen h3")) == ["Group 1"]
}

test "a payment says when a shared cap or the cost has cut it" {
  tab = open_tab("/")
  click_each(tab, [
    "Heat pump",
    "Heat pump water heater",
    "Brightwater Electric",
    "Cold-climate",
    "Compare",
  ])
  expect tab.texts(css(".amount")) == ["$1,600", "$400"]
  expect tab.is_visible("A flat $900, cut by the $2,000 cap that Brightwater rebates share")

  tab.click("Your home")
  tab.type("Price of the water heater", "300")
  tab.click("Compare")
  expect tab.texts(css(".amount")) == ["$1,600", "$300"]
  expect tab.is_visible("A flat $900, cut to what's left of the cost")
}
