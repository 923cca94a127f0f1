// Steps that several page tests share.
import test_tabs { BrowserTab, open_tab }

// An owner of an older, gas-heated house, who hasn't given her income. At typical prices, her attic
// costs 2,400 and her heat pump 14,000.
pub fn open_older_house() -> BrowserTab {
  tab = open_tab("/")
  click_each(tab, ["Attic insulation", "Heat pump", "Own", "House", "Before 1980", "In Millbrook"])
  click_each(tab, [
    "Gas",
    "Brightwater Electric",
    "Under 65",
    "File a return",
    "Certified",
    "Cold-climate",
  ])
  tab
}

pub fn click_each(tab: BrowserTab, labels: [Str]) {
  for label in labels { tab.click(label) }
}
