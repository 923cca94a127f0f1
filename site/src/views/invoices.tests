// What the discounts on a ticked purchase's invoice do to her totals and her other invoices.
import test_tabs { BrowserTab, css }
import ./helpers { click_each, detail_of, open_retiree, reason_for, tick_through }
import ./saves { read_save, reload_without, write_save }

with test_tabs

const attic = "Buy the attic insulation"
const walls = "Buy the wall insulation"
const heat_pump = "Buy the heat pump"
const water_heater = "Buy the water heater"
const assist = "Clean Heat Assist"

fn takes_off(pays: Str, off: Str, program: Str) -> Text {
  "You pay {pays}. Check that the invoice takes off {off} for {program}."
}

// The retiree buys her walls with 5,200 of the Grant's 6,000, and then plans the attic.
fn open_attic_after_walls() -> BrowserTab {
  tab = open_retiree()
  click_each(tab, ["Attic insulation", "Heat pump", "Wall insulation", "Checklist"])
  tick_through(tab, walls)
  click_each(tab, ["Your home", "Attic insulation", "Checklist"])
  tab
}

test "a discount stays spent, even out of the plan, until its purchase is unticked" {
  grant = "Weatherization Grant"
  tab = open_attic_after_walls()
  for _ in 0..2 {
    expect detail_of(tab, attic) == takes_off("$1,200", "$800", grant)
    expect detail_of(tab, walls) == takes_off("$0", "$5,200", grant)
    expect tab.texts(css(".figure")) == ["$6,600"]
    tab.reload()
  }

  tab.click("Compare")
  expect tab.texts(css("#group-1 .firm li")).has("Warm Seniors Fund $600")
  expect tab.texts(css(".working"))[0]
    == "100% of $2,000, cut by its $6,000 cap, of which your purchases have used $5,200"

  click_each(tab, ["Your home", "Wall insulation", "Checklist"])
  expect tab.texts(css(".figure")) == ["$1,400"]
  expect detail_of(tab, attic) == takes_off("$1,200", "$800", grant)

  click_each(tab, ["Your home", "Wall insulation", "Checklist", walls])
  expect detail_of(tab, attic) == takes_off("$0", "$2,000", grant)
}

test "a tab that's out of date can overspend a cap, which then leaves nothing for other jobs" {
  tab = open_attic_after_walls()
  tick_through(tab, "Get approval for Weatherization Grant")
  walls_bought = read_save(tab)
  tab.click(walls)
  expect detail_of(tab, attic) == takes_off("$0", "$2,000", "Weatherization Grant")
  write_save(tab, walls_bought, is_heard: false)

  click_each(tab, [attic, "Your home", "Draft sealing", "Checklist"])
  expect tab.is_checked(attic) and tab.is_checked(walls)
  expect detail_of(tab, "Buy the draft sealing") == "You pay $900."
}

// The retiree buys her water heater at its full price, unsure of her installer, and then answers.
fn open_answered_too_late() -> BrowserTab {
  tab = open_retiree()
  click_each(tab, ["Attic insulation", "Heat pump", "Heat pump water heater"])
  tab.click(css("#question-installer .unsure input"))
  tab.click("Checklist")
  tick_through(tab, water_heater)
  expect detail_of(tab, water_heater) == "You pay $3,200."
  click_each(tab, ["Your home", "Certified", "Checklist"])
  tab
}

test "an answer brings no discount that her invoice didn't have, until she ticks it again" {
  tab = open_answered_too_late()
  expect tab.texts(css(".figure")) == ["$480"] and detail_of(tab, water_heater) == "You pay $3,200."
  expect reason_for(tab, assist) == "Ruled out because your invoice had no discount from it"

  click_each(tab, ["Checklist", water_heater, water_heater])
  expect tab.is_checked(water_heater) and tab.texts(css(".figure")) == ["$2,720"]
  expect detail_of(tab, water_heater) == takes_off("$960", "$2,240", assist)
}

// The retiree has ticked Group 1 through both purchases.
fn open_both_bought() -> BrowserTab {
  tab = open_retiree()
  tab.click("Checklist")
  tick_through(tab, heat_pump)
  tab
}

fn set_price(tab: BrowserTab, price: Str) {
  tab.click("Your home")
  tab.type("Price of the heat pump", price)
  tab.click("Checklist")
}

fn invoice_and_total(tab: BrowserTab) -> List<Text> {
  [detail_of(tab, heat_pump)] + tab.texts(css(".figure"))
}

test "a new price can lower a purchase's discount, and only a new tick can raise it" {
  tab = open_both_bought()
  expect invoice_and_total(tab) == [takes_off("$2,700", "$6,300", assist), "$10,325"]
  set_price(tab, "8,000")
  expect invoice_and_total(tab) == [takes_off("$2,400", "$5,600", assist), "$9,400"]
  set_price(tab, "10,000")
  expect invoice_and_total(tab) == [takes_off("$3,700", "$6,300", assist), "$10,900"]

  tab.click("Compare")
  expect tab.is_visible("70% of $10,000, cut to the $6,300 that came off your invoice")

  click_each(tab, ["Checklist", heat_pump, heat_pump])
  expect invoice_and_total(tab) == [takes_off("$3,000", "$7,000", assist), "$11,250"]
}

test "an approved amount can lower a purchase's discount, but can't raise it" {
  tab = open_both_bought()
  for (amount, pays, off) in [("6,000", "$3,000", "$6,000"), ("7,000", "$2,700", "$6,300")] {
    tab.click("Enter approved amounts for {assist}")
    tab.type("Approved amount for the heat pump", amount)
    tab.click("Close")
    expect detail_of(tab, heat_pump) == takes_off(pays, off, assist)
  }
}

test "a purchase that was saved with no invoice spends no cap" {
  tab = open_attic_after_walls()
  reload_without(tab, "invoices", `[["walls",[["weatherization",5200]]]]`)
  expect detail_of(tab, attic) == takes_off("$0", "$2,000", "Weatherization Grant")
  expect tab.is_checked(walls) and tab.texts(css(".figure")) == ["$6,000"]
}

test "a purchase that was saved with no invoice keeps a discount that had approved it" {
  tab = open_answered_too_late()
  reload_without(tab, "invoices", `[["water_heater",[]]]`)
  expect tab.is_checked(water_heater) and tab.texts(css(".figure")) == ["$2,720"]
}
