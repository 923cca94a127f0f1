import ./answers { Answer }
import ./fixtures { household_of, work_of }

fn buying_a_water_heater(answers: [Answer]) -> Household {
  household_of(answers, work_of([(:water_heater, 3_000)]))
}

test "a possible program is in the hoped total, and doesn't change the firm one" {
  household = buying_a_water_heater([:filer, :high_income, :uncertified])
  group = Group(household, [:heat_pump_credit])
  expect group.firm_total() == 900

  // The rebate is 900, and the credit then falls to 30% of 2,100.
  expect group.possible == [:brightwater_hot_water]
  expect group.hoped_total() == 1_530
}

test "programs that need different answers to one question aren't hoped for together" {
  expect not could_all_qualify([:brightwater_hot_water, :coop_heat])
  expect not could_all_qualify([:renters, :insulation_credit])
  expect could_all_qualify([:clean_heat, :town_top_up])
}

test "a possible program stays out if a firm one excludes it" {
  household = buying_a_water_heater([:brightwater, :non_filer, :renter, :high_income])
  expect household.status(:brightwater_instant) == :possible
  expect possible_extras(household, [:brightwater_hot_water]) == []
}

test "a possible program is dropped if those that joined after it leave it nothing to add" {
  household = household_of([:apartment, :high_income, :under_65, :filer, :standard], work_of([
    (:attic, 1_320), (:sealing, 1_053), (:heat_pump, 14_840), (:panel, 3_668),
  ]))

  // The state's insulation rebate would use up the cap that it shares with the wiring's 800.
  group = Group(household, [:heat_pump_credit])
  expect not group.checklist().steps.has(:get_approval(:state_insulation))
  expect group.hoped_total() == 9_142
}
