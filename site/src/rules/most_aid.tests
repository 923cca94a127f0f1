import ./answers { Answer }
import ./examples { Example }
import ./fixtures { applied, household_of, work_of }
import ./job { Job }
import ./model { History }

test "the family, the renter, and every job with nothing answered" {
  expect most_aid(applied(Example.older_house.household())).total == 15_644
  expect most_aid(applied(Example.renter.household())).total == 2_300

  work = work_of(Job.all.map(job => (job, job.typical_price)))
  expect most_aid(household_of([], work)).total == 23_037
  expect most_aid(household_of([], work_of([]))).total == 0
}

test "it doesn't add up the rebates of both suppliers" {
  answers: List<Answer> = [:non_filer, :high_income, :uncertified]
  expect most_aid(household_of(answers, work_of([(:water_heater, 8_000)]))).total == 1_200
}

test "it's the most that the model finds by trying every answer" (seed: u32, has_bought: Bool) {
  set_time_limit(5m)
  entered = model.random_household(seed)
  history = History { unpaid: if has_bought { model.random_losses(seed) } else { [] } }
  expect most_aid(applied(entered, history)).total == model.most(entered, history)
}

test "so it is with approved amounts" (seed: u32) {
  set_time_limit(5m)
  (entered, history) =
    (model.random_household(seed), History { letters: model.random_letters(seed) })
  expect most_aid(applied(entered, history)).total == model.most(entered, history)
}
