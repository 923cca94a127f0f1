// Steps that several page tests share.
import test_tabs { BrowserTab, css, open_tab, wait }
import ../rules/days { read_day }
import ../rules/entered { EnteredHousehold }
import ../rules/fixtures { january_11 }
import ../rules/model { Diary, History, Letters }
import ../rules/money { dollars }

// An owner of an older, gas-heated house, who hasn't given her income. At typical prices, her attic
// costs 2,400 and her heat pump 14,000.
pub fn open_older_house() -> BrowserTab {
  tab = open_tab("/")
  click_each(tab, ["Attic insulation", "Heat pump", "Own", "House", "Before 1980", "In Millbrook"])
  click_each(tab, [
    "Gas",
    "Brightwater Electric",
    "Under 65",
    "File a return",
    "Certified",
    "Cold-climate",
  ])
  tab
}

pub fn click_each(tab: BrowserTab, labels: [Str]) {
  for label in labels { tab.click(label) }
}

// Ticks each step that isn't done yet, from the top of the checklist down to this one.
pub fn tick_through(tab: BrowserTab, last: Str) {
  for step in tab.texts(css(".step")) {
    if not tab.is_checked(step) { tab.click(step) }
    if step == last { return }
  }

  panic("the checklist has no such step")
}

// Her groups are the Hot Water Rebate's 900, and the Instant Discount's 750.
pub fn open_water_heater() -> BrowserTab {
  tab = open_tab("/")
  click_each(tab, [
    "Heat pump water heater", "Own", "House", "2010 or later", "Outside Millbrook", "Electricity",
    "Brightwater Electric", "Over $110,000", "Don't file", "Certified", "Compare",
  ])
  tab
}

// A page test that has dates starts at nine in the morning.
pub const january_11_ms = (Int(january_11) * 24 + 9) * 3_600_000

pub fn open_family() -> BrowserTab {
  tab = open_tab("/")
  click_each(tab, ["Try an example", "A family in an older house", "Over $110,000"])
  tab
}

// The family, which has to buy its heat pump by this date.
pub fn open_hurried(date: Str) -> BrowserTab {
  tab = open_family()
  enter_date(tab, "Buy by: Heat pump", date)
  tab
}

// She has then sent the two applications that can be approved by January 25.
pub fn apply_in_a_hurry(tab: BrowserTab) {
  click_each(tab, [
    "Checklist",
    "Get written quotes",
    "Apply for Brightwater Cold-Climate Rebate",
    "Apply for Furnace Retirement Bonus",
  ])
}

// Her one group has the state's rebate for the heat pump, and the co-op's for both jobs.
pub fn open_coop_member() -> BrowserTab {
  tab = open_tab("/")
  click_each(tab, ["Heat pump", "Heat pump water heater"])
  tab.type("Price of the heat pump", "9,000")
  tab.type("Price of the water heater", "3,200")
  click_each(tab, [
    "Own", "House", "2010 or later", "Outside Millbrook", "Electricity", "Valley Co-op",
    "Over $110,000", "Under 65", "Don't file", "Certified", "Standard",
  ])
  tab
}

pub fn enter_date(tab: BrowserTab, field: Str, date: Str) {
  tab.type(field, date)
  tab.press("enter")
}

// Leaves the page open until the same hour of that day.
pub fn wait_until(date: Str) {
  day = read_day(date) else panic("not a date")
  wait(24h * (day - Clock.now().ms() / 86_400_000))
}

// A tab that's left open looks at the clock each minute, which makes a long wait slow.
pub fn come_back_on(date: Str, tab: BrowserTab) -> BrowserTab {
  tab.close()
  wait_until(date)
  open_tab("/?screen=checklist")
}

pub fn open_retiree() -> BrowserTab {
  tab = open_tab("/")
  click_each(tab, ["Try an example", "A retiree in a mobile home"])
  tab
}

// Clean Heat Assist approves the job, but is only possible when she buys, so gives no discount.
pub fn buy_unsure_of_installer(tab: BrowserTab, purchase: Str) {
  tab.click(css("#question-installer .unsure input"))
  tab.click("Checklist")
  tick_through(tab, "Get approval for Clean Heat Assist")
  tick_through(tab, purchase)
  click_each(tab, ["Your home", "Certified"])
}

// She buys without Clean Heat Assist's approval, and then finds that she qualifies.
pub fn buy_with_wrong_income(tab: BrowserTab, purchase: Str) {
  click_each(tab, ["$50,000 to $110,000", "Checklist"])
  tick_through(tab, purchase)
  click_each(tab, ["Your home", "Under $50,000"])
}

// Opens Compare, and reads each group's firm total.
pub fn totals(tab: BrowserTab) -> List<Text> {
  tab.click("Compare")
  tab.texts(css("article .figure"))
}

// The best firm total, which every screen shows.
pub fn best_total(tab: BrowserTab) -> Text { tab.texts(css(".running-total strong")).join("") }

pub fn detail_of(tab: BrowserTab, step: Str) -> Text {
  tab.texts(css(".detail"))[tab.texts(css(".step")).find(step) else panic("no such step")]
}

pub fn reason_for(tab: BrowserTab, title: Str) -> Text {
  tab.click("Programs")
  tab.texts(css(".reason"))[tab.texts(css(".program")).find(title) else panic("no such program")]
}

// Each step that has a last day, with what it says of that.
pub fn last_days(tab: BrowserTab) -> List<Text> {
  days = tab.texts(css(".last-day"))
  var rows = List<Text>()
  for at, step in tab.texts(css(".box > li:has(.last-day) .step")) {
    rows.push("{step}. {days[at]}")
  }

  rows
}

// Each step that is open again, followed by its reason.
pub fn why_reopened(tab: BrowserTab) -> List<Text> {
  tab.texts(css(".box > li:has(.redo) :is(.step, .redo)"))
}

// What Compare should say of waiting, if anything, by the model's totals.
pub fn if_she_could_wait(
  entered: EnteredHousehold,
  diary: Diary,
  letters: Letters = Map(),
) -> List<Text> {
  best = model.best_total(entered, History { unpaid: diary.unpaid(), letters })
  undated = Diary { ..diary, buy_by: Map() }
  unhurried = model.best_total(entered, History { unpaid: undated.unpaid(), letters })
  if unhurried <= best { return [] }
  ["If you could wait, you'd get {dollars(unhurried)}, which is {dollars(unhurried - best)} more."]
}
