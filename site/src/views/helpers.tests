// Steps that several page tests share.
import test_tabs { BrowserTab, css, open_tab }

// An owner of an older, gas-heated house, who hasn't given her income. At typical prices, her attic
// costs 2,400 and her heat pump 14,000.
pub fn open_older_house() -> BrowserTab {
  tab = open_tab("/")
  click_each(tab, ["Attic insulation", "Heat pump", "Own", "House", "Before 1980", "In Millbrook"])
  click_each(tab, [
    "Gas",
    "Brightwater Electric",
    "Under 65",
    "File a return",
    "Certified",
    "Cold-climate",
  ])
  tab
}

pub fn click_each(tab: BrowserTab, labels: [Str]) {
  for label in labels { tab.click(label) }
}

// Ticks each step that isn't done yet, from the top of the checklist down to this one.
pub fn tick_through(tab: BrowserTab, last: Str) {
  for step in tab.texts(css(".step")) {
    if not tab.is_checked(step) { tab.click(step) }
    if step == last { return }
  }

  panic("the checklist has no such step")
}

// Her groups are the Hot Water Rebate's 900, and the Instant Discount's 750.
pub fn open_water_heater() -> BrowserTab {
  tab = open_tab("/")
  click_each(tab, [
    "Heat pump water heater", "Own", "House", "2010 or later", "Outside Millbrook", "Electricity",
    "Brightwater Electric", "Over $110,000", "Don't file", "Certified", "Compare",
  ])
  tab
}
