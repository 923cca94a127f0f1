// What she's told of a job that a program had approved, and that then had no discount from it.
import clock { FakeClock }
import test_tabs { BrowserTab, css }
import ../rules/answers { Answer }
import ../rules/catalog { Program }
import ../rules/model
import ./helpers {
  best_total, buy_unsure_of_installer, buy_with_wrong_income, click_each, detail_of, enter_date,
  january_11_ms, open_family, open_retiree, reason_for, tick_through,
}
import ./shopper { Shopper }

with test_tabs, Clock = FakeClock { ms: january_11_ms }

// Each takes a few seconds.
const shoppers = 16

const assist = "Clean Heat Assist"
const heat_pump = "Buy the heat pump"
const water_heater = "Buy the water heater"

const note =
  "Your invoice had no discount from Clean Heat Assist, so none is counted for the water heater."

const not_counted = "Not counted, because your invoice had no discount from it"

// Each step that has a note, followed by that note.
fn notes(tab: BrowserTab) -> List<Text> {
  tab.texts(css(".box > li:has(.no-discount) :is(.step, .no-discount)"))
}

// Each step that has a warning, followed by that warning.
fn warnings(tab: BrowserTab) -> List<Text> {
  tab.texts(css(".box > li:has([role=alert]) :is(.step, [role=alert])"))
}

// The retiree buys both jobs in order, and the heat pump takes the whole of the program's cap.
fn open_cap_used() -> BrowserTab {
  tab = open_retiree()
  click_each(tab, ["Attic insulation", "Heat pump water heater"])
  tab.type("Price of the heat pump", "14,000")
  tab.click("Checklist")
  tick_through(tab, water_heater)
  tab
}

fn open_water_heater_only() -> BrowserTab {
  tab = open_retiree()
  click_each(tab, ["Attic insulation", "Heat pump", "Heat pump water heater"])
  tab
}

test "a job that the cap left nothing for has a note, and isn't said to be bought first" {
  tab = open_cap_used()
  if each(false, true) { tab.reload() }
  expect best_total(tab) == "$12,300" and detail_of(tab, water_heater) == "You pay $3,200."
  expect warnings(tab) == [] and tab.count(css(".caution")) == 0
  expect notes(tab) == [water_heater, note]

  tab.click("Enter approved amounts for {assist}")
  expect tab.texts(css(".terms label small")) == ["We're using our estimate", not_counted]

  click_each(tab, ["Close", "Compare"])
  row = tab.texts(css(".working")).find(not_counted) else panic("no such row")
  expect tab.texts(css("tbody tr"))[row].starts_with("{assist} Heat pump water heater")
  expect tab.texts(css(".amount"))[row] == "$0"
}

test "the note is printed" {
  set_time_limit(120s)
  tab = open_cap_used()
  tab.set_printing(true)
  expect tab.is_visible(note) and not tab.is_visible("Start over")
}

test "only the purchase whose invoice had no discount has the note" {
  tab = open_retiree()
  click_each(tab, ["Heat pump", "Wall insulation", "Draft sealing", "Checklist"])
  tick_through(tab, "Buy the draft sealing")
  expect best_total(tab) == "$7,050" and warnings(tab) == []
  expect notes(tab) == [
    "Buy the draft sealing",
    "Your invoice had no discount from Weatherization Grant, so none is counted for the draft sealing.",
  ]
}

test "the note stays if the approval is unticked, and goes with its purchase's tick" {
  tab = open_cap_used()
  tab.click("Get approval for {assist}")
  expect warnings(tab) == [
    heat_pump,
    "Done before “Get approval for {assist}”. That aid may be lost, so ask the office.",
  ]
  expect notes(tab) == [water_heater, note] and best_total(tab) == "$12,300"

  tab.click(water_heater)
  expect notes(tab) == []
}

test "a step can have both the note and the warning, each for its own programs" {
  tab = open_cap_used()
  click_each(tab, ["Your home", "In Millbrook", "Electrical panel", "Checklist"])
  expect best_total(tab) == "$12,580" and notes(tab) == [water_heater, note]
  expect warnings(tab) == [
    heat_pump,
    "Aid from Millbrook Top-Up isn't counted for the heat pump, since it was bought first.",
    water_heater,
    "Aid from Millbrook Top-Up isn't counted for the water heater, since it was bought first.",
  ]
}

test "a program that had approved all of its lost jobs is ruled out by her invoice" {
  tab = open_water_heater_only()
  buy_unsure_of_installer(tab, water_heater)
  expect best_total(tab) == "$480"
  expect reason_for(tab, assist) == "Ruled out because your invoice had no discount from it"

  // Her group doesn't have the program.
  tab.click("Checklist")
  expect notes(tab) == [] and warnings(tab) == []

  click_each(tab, ["Your home", "Heat pump"])
  enter_date(tab, "Buy by: Heat pump", "2027-01-25")
  expect best_total(tab) == "$1,800"
  expect reason_for(tab, assist)
    == "Ruled out as too slow for the heat pump (approval is expected on February 15, 2027). The rest had no discount on your invoice"
}

test "a job that she bought before a discount's approval was bought first, even once that comes" {
  tab = open_water_heater_only()
  buy_with_wrong_income(tab, water_heater)
  expect reason_for(tab, assist) == "Ruled out because the work was bought first"

  click_each(tab, ["Your home", "Heat pump", "Checklist"])
  tick_through(tab, "Get approval for {assist}")
  expect best_total(tab) == "$8,775" and notes(tab) == []
  expect warnings(tab) == [
    water_heater,
    "Aid from {assist} isn't counted for the water heater, since it was bought first.",
  ]
}

test "a job that lacked a discount which needs no approval was bought first" {
  tab = open_family()
  tab.click("Checklist")
  tick_through(tab, heat_pump)
  expect best_total(tab) == "$10,160"
  expect reason_for(tab, "Brightwater Instant Discount")
    == "Ruled out because the work was bought first"
}

test "a program that has lost jobs in both ways goes by those that are planned" {
  tab = open_water_heater_only()
  buy_with_wrong_income(tab, water_heater)

  // That firm rival would keep a possible Clean Heat Assist out of her group.
  click_each(tab, ["Programs", "Mobile Home Heating Grant", "Leave it out of my groups"])
  click_each(tab, ["Your home", "Heat pump"])
  buy_unsure_of_installer(tab, heat_pump)
  expect reason_for(tab, assist) == "Ruled out because the work was bought first"

  click_each(tab, ["Your home", "Heat pump water heater"])
  expect reason_for(tab, assist) == "Ruled out because your invoice had no discount from it"
}

test "the arithmetic speaks of her invoice even if the offer rounds down to nothing" {
  tab = open_cap_used()
  tab.click("Your home")
  tab.type("Price of the water heater", "1")
  tab.click("Compare")
  expect tab.is_visible(not_counted)
}

// Only a household with a low income can have a discount that needs approval.
fn low_income_shopper(seed: u32) -> Shopper {
  var shopper = Shopper(seed)
  for answer in [Answer.low_income, :before_1980, :certified] {
    shopper.household.answers.give(answer)
  }

  shopper
}

test "whatever she does, each purchase's step and each amount's field says why its job is lost" {
  set_time_limit(5m)
  var shopper = low_income_shopper(u32(each(0..shoppers)))
  tab = shopper.open()
  for _ in 0..4 { shopper.wander(tab) }

  if tab.count(css("article")) == 0 { return }
  titles = tab.texts(css("#group-1 .program"))
  tab.click(css("#group-1 footer button"))
  (warned, noted) = (tab.texts(css("[role=alert]")), tab.texts(css(".no-discount")))
  tab.click("Programs")

  lost = model.lost_by(shopper.purchases)
  undiscounted = model.undiscounted(shopper.purchases)
  for job in shopper.household.work.jobs() {
    warning = warned.first_where(text => text.ends_with("{job.noun}, since it was bought first."))
    remark = noted.first_where(text => text.ends_with("none is counted for the {job.noun}."))
    for program in Program.all.filter(program => program.covers(job)) {
      is_in_order = undiscounted.has((program, job))
      is_early = lost.has((program, job)) and not is_in_order
      is_member = titles.has(program.title())
      expect (warning else "").contains(program.title()) == (is_member and is_early)
      expect (remark else "").contains(program.title()) == (is_member and is_in_order)

      has_field = shopper.approved_jobs.get(program) is some(jobs) and jobs.has(job)
      if has_field and (is_in_order or is_early) {
        tab.click(program.title())
        expect tab.texts(css("#money-note-Approved-amount-for-the-{job.noun.replace(" ", "-")}"))
          == [if is_early { "Not counted, because the work was bought first" } else { not_counted }]
        tab.click("Close")
      }
    }
  }
}
