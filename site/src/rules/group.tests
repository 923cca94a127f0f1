import ./answers { Answer, Answers }
import ./work { Work }

fn buying_a_water_heater(answers: [Answer]) -> Household {
  Household { answers: Answers.of(answers), work: Work.of([(:water_heater, 3_000)]) }
}

test "a possible program is in the hoped total, and doesn't change the firm one" {
  household = buying_a_water_heater([:filer, :high_income, :uncertified])
  group = Group(household, [:heat_pump_credit])
  expect group.firm_total() == 900

  // The rebate is 900, and the credit then falls to 30% of 2,100.
  expect group.possible == [:brightwater_hot_water]
  expect group.hoped_total() == 1_530
}

test "programs that need different answers to one question aren't hoped for together" {
  expect not could_all_qualify([:brightwater_hot_water, :coop_heat])
  expect not could_all_qualify([:renters, :insulation_credit])
  expect could_all_qualify([:clean_heat, :town_top_up])
}

test "a possible program stays out if a firm one excludes it" {
  household = buying_a_water_heater([:brightwater, :non_filer, :renter, :high_income])
  expect household.status(:brightwater_instant) == :possible
  expect possible_extras(household, [:brightwater_hot_water]) == []
}
