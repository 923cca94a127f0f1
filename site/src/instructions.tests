import ./rules/answers { Answer }
import ./rules/fixtures { applied, household_of, work_of }
import ./rules/model

test "a discount whose cap is used up isn't promised on the next invoice" {
  household = household_of([:low_income, :certified, :brightwater], work_of([
    (:heat_pump, 14_000), (:water_heater, 3_200),
  ]))

  expect invoice(:water_heater, Group(household, [:clean_heat, :brightwater_instant]).checklist())
    == "You pay $2,450. Check that the invoice takes off $750 for Brightwater Instant Discount."
}

test "each invoice names just the discounts that lower it, and all add up to what's due" (
  seed: u32,
) {
  // She's eligible for every discount, and none of them excludes another.
  answers: List<Answer> = [:low_income, :before_1980, :certified, :brightwater]
  work = applied(model.random_household(seed)).work
  household = household_of(answers, work)
  discounts = household.programs(:eligible).filter(program => program.terms().payout == :discount)
  group = Group(household, discounts)

  var due = 0
  for job in work.jobs() {
    text = invoice(job, group.checklist())
    lowering = group.firm_aid.payments.filter(payment => payment.job == job and payment.amount > 0)
    expect Program.all.filter(program => text.contains(program.title()))
      == lowering.map(payment => payment.program)
    due += text.cut('.').0.replace("You pay $", "").replace(",", "").to_int() else panic("no price")
  }

  expect due == group.firm_aid.due_at_purchase()
}
