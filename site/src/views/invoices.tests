// What the discounts on a ticked purchase's invoice do to her totals and her other invoices.
import test_tabs { BrowserTab, css }
import ./helpers { click_each, detail_of, open_retiree, tick_through }

with test_tabs

const attic = "Buy the attic insulation"
const walls = "Buy the wall insulation"

fn takes_off(pays: Str, off: Str, program: Str) -> Text {
  "You pay {pays}. Check that the invoice takes off {off} for {program}."
}

// The retiree buys her walls with 5,200 of the Grant's 6,000, and then plans the attic.
fn open_attic_after_walls() -> BrowserTab {
  tab = open_retiree()
  click_each(tab, ["Attic insulation", "Heat pump", "Wall insulation", "Checklist"])
  tick_through(tab, walls)
  click_each(tab, ["Your home", "Attic insulation", "Checklist"])
  tab
}

test "a discount stays spent, even out of the plan, until its purchase is unticked" {
  grant = "Weatherization Grant"
  tab = open_attic_after_walls()
  for _ in 0..2 {
    expect detail_of(tab, attic) == takes_off("$1,200", "$800", grant)
    expect detail_of(tab, walls) == takes_off("$0", "$5,200", grant)
    expect tab.texts(css(".figure")) == ["$6,600"]
    tab.reload()
  }

  tab.click("Compare")
  expect tab.texts(css("#group-1 .firm li")).has("Warm Seniors Fund $600")
  expect tab.texts(css(".working"))[0]
    == "100% of $2,000, cut by its $6,000 cap, of which your purchases have used $5,200"

  click_each(tab, ["Your home", "Wall insulation", "Checklist"])
  expect tab.texts(css(".figure")) == ["$1,400"]
  expect detail_of(tab, attic) == takes_off("$1,200", "$800", grant)

  click_each(tab, ["Your home", "Wall insulation", "Checklist", walls])
  expect detail_of(tab, attic) == takes_off("$0", "$2,000", grant)
}

test "a tab that's out of date can overspend a cap, which then leaves nothing for other jobs" {
  tab = open_attic_after_walls()
  tick_through(tab, "Get approval for Weatherization Grant")
  walls_bought = tab.stored(:local, "rebate-finder")
  tab.click(walls)
  expect detail_of(tab, attic) == takes_off("$0", "$2,000", "Weatherization Grant")
  tab.store(:local, "rebate-finder", walls_bought, is_heard: false)

  click_each(tab, [attic, "Your home", "Draft sealing", "Checklist"])
  expect tab.is_checked(attic) and tab.is_checked(walls)
  expect detail_of(tab, "Buy the draft sealing") == "You pay $900."
}
