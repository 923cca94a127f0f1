// What the amounts in her approval letters do to her totals.
import clock { FakeClock }
import test_tabs { BrowserTab, css, open_tab }
import ../rules/entered { EnteredHousehold }
import ../rules/fixtures { applied, january_11 }
import ../rules/job { Job }
import ../rules/locks
import ../rules/model { Diary, History }
import ../rules/money { dollars }
import ../rules/progress { Progress }
import ../rules/search { best_groups }
import ./helpers {
  best_total, click_each, if_she_could_wait, january_11_ms, open_family, tick_through, totals,
}
import ./saves { read_save, reload_without, save_of, write_save }

with test_tabs, Clock = FakeClock { ms: january_11_ms }

const rebate = "Brightwater Cold-Climate Rebate"
const grant = "Older Home Retrofit Grant"
const heat_pump = "Approved amount for the heat pump"
const attic = "Approved amount for the attic insulation"
const fields = css("dialog input")

// The family, with Group 1 ticked through its three approvals.
fn open_family_approved() -> BrowserTab {
  tab = open_family()
  tab.click("Checklist")
  tick_through(tab, "Get approval for {grant}")
  tab
}

fn enter(tab: BrowserTab, program: Str, field: Str, text: Str) {
  click_each(tab, ["Programs", program])
  tab.type(field, text)
  tab.click("Close")
}

// Each row of the chosen group's arithmetic, with what it pays.
fn arithmetic(tab: BrowserTab) -> List<Text> {
  tab.click("Compare")
  amounts = tab.texts(css(".amount"))
  var rows = List<Text>()
  for at, working in tab.texts(css(".working")) { rows.push("{working}: {amounts[at]}") }

  rows
}

test "a lower amount is used in every group that has its program, and later programs follow" {
  tab = open_family_approved()
  expect totals(tab) == ["$10,160", "$10,125", "$9,607"]
  enter(tab, rebate, heat_pump, "1,200")
  for _ in 0..2 {
    expect totals(tab) == ["$9,900", "$9,865", "$9,607"]
    expect arithmetic(tab)[4..7] == [
      "Approved at $1,200: $1,200",
      "A flat $1,200: $1,200",
      "35% of the $10,600 still unpaid: $3,710",
    ]
    tab.reload()
  }

  tab.click("Your home")
  tab.click(css("#question-income .unsure input"))
  tab.click("Compare")
  expect tab.texts(css(".up-to")) == ["Depending on your answers, you could get up to $15,392."]
}

test "the terms have a field for each planned job that the approval covered" {
  tab = open_family_approved()
  tab.click("Programs")
  for (program, count) in [(grant, 3), ("State Heat Pump Rebate", 0), ("Heat Pump Tax Credit", 0)] {
    tab.click(program)
    expect tab.count(fields) == count and tab.is_visible("Approved amount") == (count > 0)
    tab.click("Close")
  }
}

test "a higher amount is used for its job alone, outlasts a new price, and can be emptied" {
  tab = open_family_approved()
  enter(tab, grant, heat_pump, "4,000")
  expect totals(tab) == ["$10,513", "$10,135", "$9,740"]
  rows = arithmetic(tab)
  expect rows[0] == "35% of the $2,600 still unpaid: $910"
  expect rows[2] == "35% of the $800 still unpaid: $280"
  expect rows[6..] == ["Approved at $4,000: $4,000", "30% of the $6,200 still unpaid: $1,860"]

  tab.click("Your home")
  tab.type("Price of the heat pump", "14,000")
  expect totals(tab)[0] == "$10,590"
  enter(tab, grant, heat_pump, each("", "  "))
  expect totals(tab)[0] == "$10,510"
}

test "her checklist stays with the programs that she chose, though they're ranked afresh" {
  tab = open_family_approved()
  steps = tab.texts(css(".step"))
  enter(tab, grant, attic, "700")
  expect totals(tab) == ["$10,297", "$9,950", "$9,744"]
  tab.click("Checklist")
  expect tab.is_visible("Your checklist for Group 2") and tab.texts(css(".figure")) == ["$9,950"]
  expect tab.texts(css(".step")) == steps and tab.count(css(".caution")) == 0
}

test "an amount is read and refused as a price is, and unticking its approval forgets it" {
  tab = open_family_approved()
  click_each(tab, ["Programs", rebate])
  tab.type(heat_pump, "$1,200.75")
  tab.press("enter")
  expect tab.value(heat_pump) == "1,200"
  for mistake in ["12k", "0", "1,000,000"] {
    tab.type(heat_pump, mistake)
    tab.press("enter")
    expect tab.is_visible("Enter $1 to $999,999. Until then we'll use $1,200.")
    expect tab.value(heat_pump) == mistake and best_total(tab) == "$9,900"
  }

  click_each(tab, ["Close", "Checklist", "Get approval for {rebate}"])
  expect best_total(tab) == "$10,160"
  click_each(tab, ["Get approval for {rebate}", "Programs", rebate])
  expect tab.value(heat_pump) == "" and best_total(tab) == "$10,160"
}

test "an approved discount comes off her invoice" {
  tab = open_tab("/")
  click_each(tab, ["Try an example", "A retiree in a mobile home", "Checklist"])
  tick_through(tab, "Get approval for Weatherization Grant")
  expect best_total(tab) == "$10,325"
  enter(tab, "Clean Heat Assist", heat_pump, "6,000")
  expect totals(tab)[0] == "$10,175"
  expect tab.texts(css("#group-1 .firm li")).has("Warm Seniors Fund $825")
  tab.click("Checklist")
  expect tab.is_visible(
    "You pay $3,000. Check that the invoice takes off $6,000 for Clean Heat Assist."
  )
}

test "the arithmetic says when a cap has cut her amount" {
  tab = open_family_approved()
  enter(tab, rebate, heat_pump, "999,999")
  expect arithmetic(tab)[4] == "Approved at $999,999, cut by its $1,600 cap: $1,600"
  expect best_total(tab) == "$10,160"
}

test "an amount isn't counted for a job that she bought before that approval" {
  tab = open_family_approved()
  click_each(tab, ["Buy the attic insulation", "Compare", "Choose Group 2"])
  tick_through(tab, "Get approval for Gas Saver Rebate")
  before = totals(tab)
  click_each(tab, ["Programs", "Gas Saver Rebate"])
  tab.type(attic, "1,000")
  tab.press("enter")
  expect tab.is_visible("Not counted, because the work was bought first")
  tab.click("Close")
  expect totals(tab) == before
}

test "the approval's step opens the terms and lists her amounts, which are printed" {
  set_time_limit(2m)
  tab = open_family_approved()
  expect tab.count(css(".enter-amounts")) == 3 and tab.count(css(".approved")) == 0
  tab.click("Enter approved amounts for {rebate}")
  tab.type(heat_pump, "1,200")
  click_each(tab, ["Close", "Enter approved amounts for {grant}"])
  tab.type(heat_pump, "4,000")
  tab.type(attic, "700")
  tab.click("Close")
  tab.reload()

  tab.set_printing(true)
  expect tab.texts(css(".box > li:has(.approved) :is(.step, .approved)")) == [
    "Get approval for {rebate}",
    "Approved at $1,200 for the heat pump.",
    "Get approval for {grant}",
    "Approved at $700 for the attic insulation and $4,000 for the heat pump.",
  ]
  expect tab.is_visible("Approved at $1,200 for the heat pump.")
  expect not tab.is_visible("Enter approved amounts for {rebate}")

  tab.set_printing(false)
  tab.click("Get approval for {grant}")
  expect tab.count(css(".enter-amounts")) == 2 and tab.count(css(".approved")) == 1
}

test "a new job has no field until it's approved, and the old jobs keep their amounts" {
  tab = open_family_approved()
  enter(tab, grant, heat_pump, "4,000")
  click_each(tab, ["Your home", "Electrical panel", "Checklist"])
  for count in [3, 4] {
    expect tab.texts(css(".approved")) == ["Approved at $4,000 for the heat pump."]
    tab.click("Enter approved amounts for {grant}")
    expect tab.count(fields) == count
    tab.click("Close")
    tick_through(tab, "Get approval for {grant}")
  }
}

test "an amount is kept, and isn't shown, while its job is out of the plan" {
  tab = open_family_approved()
  enter(tab, grant, attic, "700")
  click_each(tab, ["Your home", "Attic insulation", "Checklist"])
  expect tab.count(css(".approved")) == 0
  click_each(tab, ["Enter approved amounts for {grant}"])
  expect tab.count(fields) == 2
  click_each(tab, ["Close", "Your home", "Attic insulation"])
  expect totals(tab) == ["$10,297", "$9,950", "$9,744"]
}

test "entering an amount doesn't settle a choice that has changed" {
  tab = open_family_approved()
  click_each(tab, ["Your home", "Don't file"])
  enter(tab, grant, heat_pump, "4,000")
  tab.click("Checklist")
  expect tab.is_visible("Use this group")
}

type Exit = button | escape | leave_out | reload | hide | close

// Types an amount, and leaves the field in one of the ways that she can.
fn type_and_leave(text: Str, exit: Exit) -> BrowserTab {
  tab = open_family_approved()
  click_each(tab, ["Programs", rebate])
  tab.type(heat_pump, text)
  match exit {
    :button => tab.click("Close")
    :escape => tab.press("escape")
    :leave_out => tab.click("Leave it out of my groups")
    :reload => tab.reload()
    :hide => tab.hide()
    :close => tab.close()
  }

  tab
}

test "however she leaves its field, a good amount is saved and no part of a bad one is" {
  set_time_limit(5m)
  (text, saved) = each(("1234", "1,234"), ("12k", ""))
  _ = type_and_leave(text, each(Exit.all))
  later = open_tab("/?screen=programs")
  later.click(rebate)
  expect later.value(heat_pump) == saved
}

test "she's told if she closes the terms on an amount that couldn't be read" {
  set_time_limit(2m)
  tab = type_and_leave("12k", each(Exit.button, :escape))
  expect tab.is_visible(
    "{rebate}: “12k” isn't an amount we can read, so we're using our estimate for the heat pump."
  )
}

test "amounts from two tabs are both kept, and none is taken once the other has unticked" {
  set_time_limit(2m)
  one = open_family_approved()
  other = open_tab("/?screen=checklist")
  click_each(one, ["Programs", grant])
  one.type(attic, "700")
  enter(other, rebate, heat_pump, "1,200")
  one.press("enter")

  // The rebate's amount takes 260 from the two groups that have it, which were 10,297 and 9,950.
  expect totals(other) == ["$10,037", "$9,744", "$9,690"]

  one.type(heat_pump, "4,000")
  click_each(other, ["Checklist", "Get approval for {grant}"])
  expect one.count(fields) == 0
  other.click("Get approval for {grant}")
  expect one.value(attic) == "" and one.value(heat_pump) == "" and best_total(one) == "$9,900"
}

test "a save from before there were amounts opens with its totals, and takes one" {
  tab = open_family_approved()
  expect not read_save(tab).contains(`"approved"`)
  reload_without(tab, "amounts", "[]")
  expect totals(tab) == ["$10,160", "$10,125", "$9,607"]
  enter(tab, rebate, heat_pump, "1,200")
  expect best_total(tab) == "$9,900"
}

// Her best group has approved all of her work but one job, which she has added since and has to buy
// today.
fn random_approvals(seed: u32) -> (EnteredHousehold, Progress, Diary) {
  (today, added) = (january_11, Job.all[seed % Job.all.size])
  var household = model.random_household(seed), progress = Progress(), diary = Diary { today }
  household.work.set_planned(added, false)
  checklist = best_groups(applied(household))[0].checklist()
  for step in checklist.steps.filter(step => step is not :buy(_) | :collect(_)) {
    locks.tick(edit progress, step, checklist, today)
    if step is :get_approval(program) { diary.approved_for[program] = household.work.jobs() }
  }

  household.work.set_planned(added, true)
  household.work.set_buy_by(added, today)
  diary.buy_by[added] = today
  (household, progress, diary)
}

test "whatever her household and amounts, the page shows the model's totals" {
  set_time_limit(5m)
  seed = u32(each(0..24))
  (entered, progress, diary) = random_approvals(seed)
  tab = open_tab("/?screen=programs")
  write_save(tab, save_of(entered, progress))

  var letters = model.random_letters(seed)
  letters.retain((key, _) => diary.approved_for.get(key.0) is some(jobs) and jobs.has(key.1))
  for program, jobs in diary.approved_for {
    tab.click(program.title())
    expect tab.count(fields) == jobs.count(job => program.covers(job))
    for job in jobs {
      amount = letters.get((program, job)) else continue
      tab.type("Approved amount for the {job.noun}", "{amount}")
    }

    tab.click("Close")
  }

  expected = model.group_totals(entered, History { unpaid: diary.unpaid(), letters })
    .map(total => dollars(total))
  shown = totals(tab)
  expect expected == if tab.count(css(".empty")) == 1 { ["$0"] } else { shown }
  expect tab.texts(css(".if-you-wait")) == if_she_could_wait(entered, diary, letters)
}
