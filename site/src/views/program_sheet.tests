import test_tabs { css }
import ./helpers { best_total, click_each, open_older_house }

with test_tabs

test "a program's name opens its terms" {
  tab = open_older_house()
  click_each(tab, ["Programs", "State Insulation Rebate"])
  terms = tab.texts(css(".term"))
  expect terms[0]
    == "40% of the price, up to $2,000, for attic insulation, wall insulation and draft sealing."
  expect terms[2..] == [
    "Weatherization Grant and Older Home Retrofit Grant.",
    "$4,000 in all, with State Heat Pump Rebate and State Wiring Rebate.",
    "Get a home energy assessment. Apply, and allow 3 weeks for approval.",
    "By check, after the work. Claim within 90 days of buying.",
  ]

  click_each(tab, ["Close", "Warm Seniors Fund"])
  expect tab.texts(css(".condition .badge")) == ["Unanswered", "Not met"]
}

test "a program that's left out stays out of every group until it's brought back" {
  tab = open_older_house()
  click_each(tab, ["Programs", "Older Home Retrofit Grant", "Leave it out of my groups"])
  tab.reload()

  // The state pays 3,000 and 960, the flat rebates are 2,800, and the credits are 2,000 and 432.
  expect best_total(tab) == "$9,192"
  click_each(tab, ["Older Home Retrofit Grant", "Bring it back"])
  expect best_total(tab) == "$10,028"
}

test "she can go without an approval, and undo that" {
  tab = open_older_house()
  click_each(tab, ["Checklist", "Go without Millbrook Top-Up"])
  expect not tab.texts(css(".step")).has("Get approval for Millbrook Top-Up")
  tab.click("Undo")
  expect tab.texts(css(".step")).has("Get approval for Millbrook Top-Up")
}
