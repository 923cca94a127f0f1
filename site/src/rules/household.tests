import ./entered { EnteredHousehold, EnteredWork }
import ./fixtures { applied, household_of, work_of }
import ./model { History }

fn buying_a_heat_pump(answers: [Answer]) -> Household {
  household_of(answers, work_of([(:heat_pump, 10_000)]))
}

// This bonus is for owners who replace gas or oil with a cold-climate heat pump.
fn bonus_status(answers: [Answer]) -> Status {
  buying_a_heat_pump(answers).status(:furnace_retirement)
}

test "a program is only possible until its last question is answered" {
  expect bonus_status([]) == :possible
  expect bonus_status([:owner, :gas]) == :possible
  expect bonus_status([:owner, :gas, :cold_climate]) == :eligible
  expect bonus_status([:owner, :oil, :cold_climate]) == :eligible
}

test "one wrong answer rules a program out, whatever is still open" {
  expect bonus_status([:electricity]) == :not_eligible
  expect bonus_status([:renter, :gas, :cold_climate]) == :not_eligible
}

test "a question that a program doesn't ask makes no difference" {
  expect bonus_status([:owner, :gas, :cold_climate, :high_income, :non_filer]) == :eligible
}

test "with no work planned, every program is for other work" {
  expect household_of([], work_of([])).programs(:other_work) == Program.all
}

test "a program that's left out is neither eligible nor waiting on a question" {
  var household = buying_a_heat_pump([:certified])
  expect household.waiting_on(:supplier)
    == [:brightwater_instant, :brightwater_heat_pump, :coop_heat]
  expect household.waiting_on(:installer) == []

  _ = household.left_out.add(:coop_heat)
  expect household.status(:coop_heat) == :left_out
  expect household.waiting_on(:supplier) == [:brightwater_instant, :brightwater_heat_pump]
}

test "a program is ruled out once it has lost every planned job, even if it's left out" {
  entered = EnteredHousehold { work: EnteredWork.of([(:attic, 2_000), (:sealing, 800)]) }
  var history = History { unpaid: [(:state_insulation, :attic)] }
  expect applied(entered, history).status(:state_insulation) == :possible

  history.unpaid.push((:state_insulation, :sealing))
  var household = applied(entered, history)
  expect household.status(:state_insulation) == :not_eligible
  _ = household.left_out.add(:state_insulation)
  expect household.status(:state_insulation) == :not_eligible
}
