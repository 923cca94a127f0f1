import ./answers { Answers }
import ./examples { Example }
import ./job { Job }
import ./model { History }
import ./work { Work }

test "the family, the renter, and every job with nothing answered" {
  expect most_aid(Example.older_house.household()).total == 15_644
  expect most_aid(Example.renter.household()).total == 2_300

  work = Work.of(Job.all.map(job => (job, job.typical_price)))
  expect most_aid(Household { work }).total == 23_037
  expect most_aid(Household {}).total == 0
}

test "it doesn't add up the rebates of both suppliers" {
  answers = Answers.of([:non_filer, :high_income, :uncertified])
  expect most_aid(Household { answers, work: Work.of([(:water_heater, 8_000)]) }).total == 1_200
}

test "it's the most that the model finds by trying every answer" (seed: u32, has_bought: Bool) {
  set_time_limit(5m)
  household = model.random_household(seed)
  lost: List<(Program, Job)> = if has_bought { model.random_losses(seed) } else { [] }
  expect most_aid(model.having_lost(household, lost)).total
    == model.most(household, History { unpaid: lost })
}

test "so it is with approved amounts" (seed: u32) {
  set_time_limit(5m)
  (before, letters) = (model.random_household(seed), model.random_letters(seed))
  var household = copy before
  household.work.set_approved(letters)
  expect most_aid(household).total == model.most(before, History { letters })
}
