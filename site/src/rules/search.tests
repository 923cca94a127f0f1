import ./answers { Answer }
import ./examples { Example }
import ./fixtures { applied, household_of, work_of }
import ./job { Job }
import ./model { History }

test "the family in the older house gets three groups that really differ" {
  groups = best_groups(applied(Example.older_house.household()))

  // The flat rebates are 1,600 and 1,200. The grant is 35% of 2,600, 800 and 10,200, or 4,760.
  // The credits are 30% of what's then left, which is 1,989 and 663, held to 2,600 together.
  expect groups[0].firm == [
    :brightwater_heat_pump, :furnace_retirement, :deep_retrofit, :heat_pump_credit,
    :insulation_credit,
  ]
  expect groups[1].firm.has(:gas_insulation) and groups[2].firm.has(:brightwater_instant)
  expect groups.map(group => group.firm_total()) == [10_160, 10_125, 9_607]
}

test "when one program pays for everything, no other is added to it" {
  answers: List<Answer> = [:low_income, :before_1980, :gas, :owner, :filer]
  groups = best_groups(household_of(answers, work_of([(:attic, 2_000)])))
  expect groups[0].firm == [:weatherization]
  expect groups.map(group => group.firm_total()) == [2_000, 800 + 1_000 + 60]
}

test "a compatible program is left out if it would lower the total" {
  // The insulation rebate would take the state's last 1,000, and leave none for the wiring's 800.
  // The attic has only 500 left to cover, so she'd lose more than she gained.
  answers: List<Answer> = [:owner, :certified, :from_1980, :gas, :coop, :house]
  work = work_of([(:attic, 2_500), (:heat_pump, 12_000), (:panel, 2_000)])
  best = best_groups(household_of(answers, work))[0]
  expect can_join(:state_insulation, best.firm)
  expect best.firm_total() == 3_000 + 800 + 1_800 + 750 + 1_250
}

test "a runner-up isn't offered if the program that sets it apart would pay nothing" {
  // Brightwater's 1,600 covers the heat pump, which leaves nothing for the Gas Saver's rival.
  answers: List<Answer> = [:owner, :gas, :brightwater, :cold_climate]
  groups = best_groups(household_of(answers, work_of([(:attic, 2_000), (:heat_pump, 1_500)])))
  expect groups.map(group => copy group.firm) == [[:brightwater_heat_pump, :gas_insulation]]
}

test "with nothing answered, there's one group and nothing in it is firm" {
  [group] = best_groups(household_of([], work_of([(:heat_pump, 9_000)]))) else panic("not one")
  expect group.firm_total() == 0 and group.hoped_total() > 0
}

test "the groups agree with a model that tries everything" (seed: u32) {
  entered = model.random_household(seed)
  household = applied(entered)
  groups = best_groups(household)
  expect groups[0].firm_total() == model.best_total(entered)
  expect groups.map(group => copy group.firm) == model.groups(entered)

  for rank, group in groups {
    expect group.firm_total() == model.total(entered.work, group.firm)
    expect group.hoped_total() == model.total(entered.work, group.programs())
    expect group.possible.is_empty() or group.hoped_total() > group.firm_total()
    expect group.firm.all(program => group.firm_aid.paid_by(program) > 0)
    for hope in household.programs(:possible).filter(program => can_join(program, group.firm)) {
      expect group.hoped_total() >= model.total(entered.work, plus(group.firm, hope))
    }

    for better in groups[..rank] {
      expect better.firm_total() >= group.firm_total()
      expect better.firm.any(one => one.rivals().any(rival => group.firm.has(rival)))
    }
  }
}

test "after purchases, the groups agree with the model, and have no program that lost every job" (
  seed: u32,
) {
  (entered, lost) = (model.random_household(seed), model.random_losses(seed))
  history = History { unpaid: lost }
  groups = best_groups(applied(entered, history))
  expect groups.map(group => copy group.firm) == model.groups(entered, history)

  for group in groups {
    expect group.firm_total() == model.total(entered.work, group.firm, history)
    expect group.hoped_total() == model.total(entered.work, group.programs(), history)
    for program in group.programs() {
      expect entered.work.jobs().any(job => program.covers(job) and not lost.has((program, job)))
    }
  }
}

test "with approved amounts, the groups agree with the model" (seed: u32, has_bought: Bool) {
  (entered, letters) = (model.random_household(seed), model.random_letters(seed))
  lost: List<(Program, Job)> = if has_bought { model.random_losses(seed) } else { [] }
  history = History { unpaid: lost, letters }
  groups = best_groups(applied(entered, history))
  expect groups.map(group => copy group.firm) == model.groups(entered, history)

  for group in groups {
    expect group.firm_total() == model.total(entered.work, group.firm, history)
    expect group.hoped_total() == model.total(entered.work, group.programs(), history)
  }
}
