import clock { FakeClock }
import test_tabs { BrowserTab, css, open_tab }
import ../instructions
import ../rules/model { History }
import ../rules/money { dollars }
import ../rules/schedule { random_schedule }
import ../rules/search { best_groups }
import ./helpers {
  apply_in_a_hurry, click_each, enter_date, if_she_could_wait, january_11_ms, last_days,
  open_coop_member, open_hurried, wait_until,
}
import ./saves { save_of, write_save }

with test_tabs, Clock = FakeClock { ms: january_11_ms }

const bought = "Bought on: Buy the heat pump"

fn most_urgent_lines(tab: BrowserTab) -> List<Text> {
  tab.texts(css(".most-urgent div:not(.eyebrow)"))
}

test "her date gives last days to the steps that lead to that purchase, and they're printed" {
  set_time_limit(2m)
  tab = open_hurried("2027-01-25")
  tab.click("Checklist")
  tab.set_printing(true)
  expect last_days(tab) == [
    "Get written quotes. Last day: January 11, 2027",
    "Apply for Brightwater Cold-Climate Rebate. Last day: January 11, 2027",
    "Apply for Furnace Retirement Bonus. Last day: January 11, 2027",
    "Get approval for Brightwater Cold-Climate Rebate. Last day: January 25, 2027",
    "Get approval for Furnace Retirement Bonus. Last day: January 25, 2027",
    "Buy the heat pump. Last day: January 25, 2027",
  ]
  expect most_urgent_lines(tab) == ["Get written quotes", "Last day: January 11, 2027"]
}

test "a claim's last day follows its purchase's date, and it's still counted when overdue" {
  set_time_limit(5m)
  tab = open_hurried("2027-01-25")
  apply_in_a_hurry(tab)
  wait_until("2027-01-25")
  click_each(tab, [
    "Get approval for Brightwater Cold-Climate Rebate",
    "Get approval for Furnace Retirement Bonus",
    "Buy the heat pump",
  ])
  expect last_days(tab) == [
    "Claim Furnace Retirement Bonus. Last day: February 24, 2027",
    "Claim Brightwater Cold-Climate Rebate. Last day: March 26, 2027",
  ]

  enter_date(tab, bought, "2027-01-22")
  enter_date(tab, bought, "2027-01-26")
  expect tab.is_visible("January 26, 2027 is after today. We're still using January 22, 2027.")
  wait_until("2027-02-21")
  expect last_days(tab) == [
    "Claim Furnace Retirement Bonus. Last day: February 21, 2027",
    "Claim Brightwater Cold-Climate Rebate. Last day: March 23, 2027",
  ]
  expect tab.count(css(".overdue, .ask")) == 0

  wait_until("2027-02-22")
  expect last_days(tab)[0] == "Claim Furnace Retirement Bonus. Last day: February 21, 2027 Overdue"
  expect tab.texts(css(".ask"))
    == ["It's still counted, but ask the office whether you can claim it late."]
  expect tab.texts(css(".figure")) == ["$6,760"]

  tab.click("Claim Furnace Retirement Bonus")
  expect tab.count(css(".overdue, .ask")) == 0
}

test "a paper shows the last day to order it, and then when it's expected" {
  tab = open_hurried("2027-03-08")
  tab.click("Checklist")
  expect last_days(tab)[..5] == [
    "Get written quotes. Last day: January 25, 2027",
    "Get a home energy assessment. Last day to order: January 11, 2027",
    "Apply for Older Home Retrofit Grant. Last day: January 25, 2027",
    "Apply for Brightwater Cold-Climate Rebate. Last day: February 22, 2027",
    "Apply for Furnace Retirement Bonus. Last day: February 22, 2027",
  ]
  expect most_urgent_lines(tab)
    == ["Get a home energy assessment", "Last day to order: January 11, 2027"]

  for (ordered, expected) in [("2027-01-04", "January 18"), ("2026-12-01", "January 11")] {
    enter_date(tab, "Ordered on: Get a home energy assessment", ordered)
    expect tab.texts(css(".expected")) == ["Expected on {expected}, 2027"]
    expect most_urgent_lines(tab) == ["Get written quotes", "Last day: January 25, 2027"]
  }

  tab.click("Get a home energy assessment")
  expect tab.count(css(".expected")) == 0
}

test "one purchase starts the clock for the other jobs of its claim" {
  tab = open_coop_member()
  tab.click("Checklist")
  expect last_days(tab) == [] and most_urgent_lines(tab) == []

  tab.click("Buy the water heater")
  expect last_days(tab) == [
    "Get written quotes. Last day: February 4, 2027",
    "Apply for State Heat Pump Rebate. Last day: February 4, 2027",
    "Get approval for State Heat Pump Rebate. Last day: February 25, 2027",
    "Buy the heat pump. Last day: February 25, 2027",
    "Claim Co-op Heat Pump Rebate. Last day: February 25, 2027",
  ]

  // Bought 24 days earlier, it leaves just today for the quotes and the application.
  enter_date(tab, "Bought on: Buy the water heater", "2026-12-18")
  expect tab.count(css(".overdue")) == 0
  expect last_days(tab)[0] == "Get written quotes. Last day: January 11, 2027"

  // A day before that, the heat pump can't be bought in time, so the claim goes without it.
  enter_date(tab, "Bought on: Buy the water heater", "2026-12-17")
  expect last_days(tab) == ["Claim Co-op Heat Pump Rebate. Last day: January 31, 2027"]
}

// The family has ticked Group 1 through its purchases, in the page as it was before it had dates.
fn undated_save() -> Text {
  jobs = `["attic","sealing","heat_pump"]`
  approvers = `["brightwater_heat_pump","furnace_retirement","deep_retrofit"]`
  steps = [
    `"get_quotes"`,
    `{"obtain":"assessment"}`,
    `{"apply":"deep_retrofit"}`,
    `{"apply":"brightwater_heat_pump"}`,
    `{"apply":"furnace_retirement"}`,
    `{"get_approval":"brightwater_heat_pump"}`,
    `{"get_approval":"furnace_retirement"}`,
    `{"get_approval":"deep_retrofit"}`,
    `{"buy":"attic"}`,
    `{"buy":"sealing"}`,
    `{"buy":"heat_pump"}`,
  ]
  `{"household":{"answers":{"given":[["tenure","owner"],["home","house"],["built","before_1980"],`
    + `["place","in_town"],["fuel","gas"],["supplier","brightwater"],["age","under_65"],`
    + `["tax","filer"],["installer","certified"],["model","cold_climate"],["income","high_income"]]},`
    + `"work":{"planned":`
    + jobs
    + `,"prices":[["attic",2600],["sealing",800],["heat_pump",13000]]},`
    + `"left_out":[]},"choice":["brightwater_heat_pump","furnace_retirement","deep_retrofit",`
    + `"heat_pump_credit","insulation_credit"],"hoped_for":[],"progress":{"ticks":[`
    + steps.map(step => "[{step},{jobs}]").join(",")
    + `],"approved_in_time":[`
    + [`"attic"`, `"sealing"`, `"heat_pump"`].map(job => "[{job},{approvers}]").join(",")
    + `],"discounts_named":[["attic",[]],["sealing",[]],["heat_pump",[]]]}}`
}

test "an old save has no last days until she dates a purchase" {
  tab = open_tab("/?screen=checklist")
  write_save(tab, undated_save())
  tab.reload()
  expect tab.texts(css(".figure, .done-count")) == ["$10,160", "11 of 16 steps done"]
  expect last_days(tab) == [] and tab.value(bought) == ""
  expect tab.is_visible("Send the invoice to Clean Air District within 30 days of buying.")

  enter_date(tab, bought, "2027-01-04")
  expect last_days(tab) == [
    "Claim Furnace Retirement Bonus. Last day: February 3, 2027",
    "Claim Brightwater Cold-Climate Rebate. Last day: March 5, 2027",
    "Claim Older Home Retrofit Grant. Last day: May 4, 2027",
  ]
}

test "whatever her dates, the page shows the model's totals, locks and last days" {
  set_time_limit(5m)
  (entered, schedule, diary) = random_schedule(u32(each(0..40)))
  tab = open_tab("/?screen=compare")
  write_save(tab, save_of(entered, schedule.progress))

  expect tab.texts(css(".if-you-wait")) == if_she_could_wait(entered, diary)

  history = History { unpaid: diary.unpaid() }
  for rank, group in best_groups(schedule.household(entered)) {
    if group.programs().is_empty() { continue }
    tab.click(css("#group-{rank + 1} footer button"))
    expect tab.texts(css(".figure")) == [dollars(model.total(entered.work, group.firm, history))]

    counted = model.counted(entered.work, group.programs(), history.unpaid)
    for job in entered.work.jobs().filter(job => not diary.bought_on.has(job)) {
      expect tab.is_disabled("Buy the {job.noun}")
        == counted.any(pair => pair.1 == job and diary.approval_day(pair.0, job) is not none)
    }

    left = group.checklist().steps.filter(step => not tab.is_checked(instructions.title(step)))
    expect last_days(tab) == left.filter_map(step => {
      day = try diary.last_day(step, left, entered.work.jobs(), counted)
      to_order = if step is :obtain(_) { " to order" } else { "" }
      overdue = if day < diary.today { " Overdue" } else { "" }
      "{instructions.title(step)}. Last day{to_order}: {day_name(day)}{overdue}"
    })

    tab.click("Compare")
  }
}
