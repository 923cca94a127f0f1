import ./fixtures { applied, household_of, work_of }
import ./model { History }

test "answering the open questions brings each group's hoped total" (
  seed: u32,
  open: List<Question>,
) {
  var household = model.random_household(seed)
  for question in open { household.answers.withdraw(question) }

  for group in best_groups(applied(household)) {
    later = best_case(group)
    expect group.programs().all(program => later.status(program) == :eligible)
    expect model.total(later.work.entered, group.programs()) == group.hoped_total()
    expect best_groups(later)[0].firm_total() >= group.hoped_total()
  }
}

test "she isn't given a hope that needs both suppliers" {
  answers: List<Answer> = [:non_filer, :high_income, :uncertified]
  group = best_groups(household_of(answers, work_of([(:water_heater, 8_000)])))[0]

  // The co-op's 15% beats Brightwater's flat 900.
  expect group.hoped_total() == 1_200
  expect best_case(group).answers.to(:supplier) == Answer.coop
  expect best_groups(best_case(group))[0].firm_total() == 1_200
}

test "the answers for the most aid give just that firm total, however much is open" (
  seed: u32,
  open: List<Question>,
) {
  var household =
    applied(model.random_household(seed), History { unpaid: model.random_losses(seed) })
  for question in open { household.answers.withdraw(question) }

  most = most_aid(household)
  expect best_groups(answered_for(household, most.programs))[0].firm_total() == most.total
}
