import ./rules/answers { Answers }
import ./rules/household { Household }
import ./rules/work { Work }

test "a discount whose cap is used up isn't promised on the next invoice" {
  household = Household {
    answers: Answers.of([:low_income, :certified, :brightwater]),
    work: Work.of([(:heat_pump, 14_000), (:water_heater, 3_200)]),
  }

  expect invoice(:water_heater, Group(household, [:clean_heat, :brightwater_instant]))
    == "You pay $2,450. Check that the invoice takes off $750 for Brightwater Instant Discount."
}
