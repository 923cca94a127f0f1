import test_tabs { css, open_tab }
import ../rules/job { Job }
import ./helpers { click_each, open_older_house, tick_through }

with test_tabs

test "each card shows its programs, its totals and what it asks of her" {
  tab = open_older_house()
  tab.click("Compare groups")
  expect tab.texts(css("article .figure")) == ["$10,028", "$9,794", "$9,475"]
  expect tab.texts(css("article .badge")) == ["Most firm aid", "$234 less", "$553 less"]

  // The grant is 35% of 2,400 and of 11,200. The insulation credit is 30% of 1,560.
  expect tab.texts(css("#group-1 .firm li")) == [
    "Brightwater Cold-Climate Rebate $1,600",
    "Furnace Retirement Bonus $1,200",
    "Older Home Retrofit Grant $4,760",
    "Heat Pump Tax Credit $2,000",
    "Insulation Tax Credit $468",
  ]

  // The town would add 156 and 728, and the credits would fall by 47 and 35.
  expect tab.texts(css("#group-1 .hoped li"))
    == ["Millbrook Top-Up Possible", "Total if you qualify $10,830"]
  expect tab.texts(css("#group-3 .demands li")) == [
    "Buy the attic insulation From April 26, 2027",
    "Buy the heat pump From April 26, 2027",
    "To pay when you buy $15,650",
  ]
  expect tab.texts(css("#group-2 .difference"))
    == ["Takes Gas Saver Rebate in place of Furnace Retirement Bonus."]
}

test "the bar divides the cost as its legend does" {
  tab = open_older_house()
  tab.click("Compare")
  expect tab.texts(css("#group-3 .shares li")) == [
    "Off the invoice $750",
    "By check, after the work $6,257",
    "At tax time $2,468",
    "Your cost in the end $6,925",
  ]

  for (part, share) in [("discount", 750), ("check", 6257), ("tax_credit", 2468), ("yours", 6925)] {
    expect tab.attribute(css("#group-3 .cost-bar .{part}"), "style") == "flex-grow: {share};"
  }
}

test "her choice follows its group when a new price changes the ranking" {
  tab = open_older_house()
  click_each(tab, ["Compare", "Choose Group 2", "Your home"])
  tab.type("Price of the attic insulation", "400")
  tab.click("Compare")
  tab.reload()
  expect tab.texts(css(".chosen h3")) == ["Group 3"]
  expect tab.texts(css(".chosen .firm li")).has("Gas Saver Rebate $200")
}

test "with no work, no firm aid or no aid at all, the screen says so" {
  tab = open_tab("/?screen=compare")
  click_each(tab, ["Choose the work", "Electrical panel", "Compare"])
  expect tab.texts(css("article .figure")) == ["$0"]
  expect tab.is_visible("Nothing is firm until you've answered more questions.")

  click_each(tab, ["Your home", "Rent", "Over $110,000", "Don't file", "Compare"])
  expect tab.is_visible("No program is left for this work")
}

test "the questions with the most at stake can be answered beside the groups" {
  tab = open_tab("/")
  click_each(tab, ["Electrical panel", "Own", "Certified", "2010 or later", "Compare"])

  // Income decides 1,960 + 280, the tax return 840, and the town 280.
  prompts: List<Text> = [
    "What is your household's yearly income?",
    "Do you file a national tax return?",
    "Where in Larch County is it?",
  ]

  expect tab.texts(css(".prompt strong")) == prompts
  tab.click("File a return")
  expect tab.texts(css("article .figure")) == ["$1,400"]
  expect tab.texts(css(".prompt strong")) == prompts
}

// Today is March 1, so these are five weeks and three weeks away.
test "the earliest day for buying allows for a possible program's approval" {
  tab = open_tab("/?screen=compare")
  click_each(tab, ["Try an example", "A renter with questions still open"])
  expect tab.texts(css(".demands li"))[0] == "Buy the attic insulation From April 5, 2027"
  click_each(tab, ["2010 or later", "Over $110,000"])
  expect tab.texts(css(".demands li"))[0] == "Buy the attic insulation From March 22, 2027"
}

test "each total if she qualifies becomes firm once she does" {
  tab = open_older_house()
  tab.click("Compare")
  hoped = tab.texts(css(".hoped b"))
  expect hoped.size == 3 and hoped[0] == "$10,830"

  tab.click("$50,000 to $110,000")
  expect tab.texts(css("article .figure")) == hoped and tab.count(css(".hoped")) == 0
}

fn up_to(amount: Str) -> List<Text> { ["Depending on your answers, you could get up to {amount}."] }

test "she's told the most that she could get, while that's above her best firm total" {
  tab = open_tab("/?screen=compare")
  click_each(tab, ["Try an example", "A family in an older house"])
  expect tab.texts(css("aside .up-to")) == up_to("$15,644")
  expect tab.texts(css(".hoped b")) == ["$10,830", "$10,952", "$10,481"]

  tab.click("Over $110,000")
  expect tab.count(css(".up-to")) == 0
  tab.click("Under $50,000")
  expect tab.texts(css("#group-1 .figure")) == ["$15,644"] and tab.count(css(".up-to")) == 0
}

test "the most is found with several questions open, or all of them" {
  tab = open_tab("/")
  for job in Job.all { tab.click(job.label) }
  tab.click("Compare")
  expect tab.texts(css(".up-to")) == up_to("$23,037")

  click_each(tab, ["Try an example", "A renter with questions still open", "Clear it"])
  expect tab.texts(css(".up-to")) == up_to("$2,300")
}

test "the most leaves out what her purchases have lost, and what she goes without" {
  tab = open_tab("/?screen=checklist")
  click_each(tab, ["Try an example", "A family in an older house"])
  tick_through(tab, "Buy the heat pump")
  tab.click("Compare")

  // The Top-Up approved her work in time, and the larger programs for low incomes didn't.
  expect tab.texts(css(".up-to")) == up_to("$10,830")
  click_each(tab, ["Millbrook Top-Up", "Leave it out of my groups"])
  expect tab.count(css(".up-to")) == 0
}

test "the most appears if a question reopens while she's comparing" {
  tab = open_tab("/?screen=compare")
  click_each(tab, [
    "Try an example",
    "A family in an older house",
    "Over $110,000",
    "Programs",
    "Compare",
  ])
  expect not tab.is_visible("Worth answering")

  open_tab("/").click(css("#question-income .unsure input"))
  expect tab.texts(css(".up-to")) == up_to("$15,644")
  tab.click("Over $110,000")
  expect tab.is_checked("Over $110,000")
}
