// Her household just as she entered it, which is what's saved. No aid is worked out from this until
// `Schedule.household` has applied her ticks and dates.
import json { Json }
import ./answers { Answers }
import ./catalog { Program }
import ./days { Day, RecentDay }
import ./job { Job }
import ./money { Dollars, Price }

pub data EnteredHousehold {
  answers: Answers = Answers.of([]),
  work: EnteredWork = EnteredWork.of([]),
  left_out: Set<Program> = Set(),  // Those that she has chosen not to apply for.
}

pub EnteredHousehold is Json

// A job keeps its price and its date while it's out of the plan, in case it's put back.
pub type EnteredWork {
  planned: Set<Job> = Set(),
  prices: Map<Job, Price> = Map(),
  buy_by_dates: Map<Job, Day> = Map(),
}

pub EnteredWork is Json

pub fn EnteredWork.of(quotes: [(Job, Price)]) -> EnteredWork {
  var work = EnteredWork {}
  for (job, price) in quotes {
    work.set_planned(job, true)
    work.set_price(job, price)
  }

  work
}

pub fn EnteredWork.has(self, job: Job) -> Bool { @planned.has(job) }

pub fn EnteredWork.jobs(self) -> List<Job> {
  claim every job: Job { result.has(job) == @has(job) }

  Job.all.filter(job => @has(job))
}

pub fn EnteredWork.price(self, job: Job) -> Price {
  claim @is_quoted(job) or result == job.typical_price

  @prices.get(job) else job.typical_price
}

pub fn EnteredWork.is_quoted(self, job: Job) -> Bool { @prices.has(job) }

pub fn EnteredWork.unquoted_jobs(self) -> List<Job> {
  claim every job: Job { result.has(job) == (@has(job) and not @is_quoted(job)) }

  @jobs().filter(job => not @is_quoted(job))
}

// A job that isn't planned costs nothing, so it can't draw any aid.
pub fn EnteredWork.cost(self, job: Job) -> Dollars {
  claim if @jobs().has(job) { result == @price(job) } else { result == 0 }

  if @has(job) { @price(job) } else { 0 }
}

pub fn EnteredWork.total_cost(self) -> Int {
  claim result == Job.all.sum(job => if @has(job) { Int(@price(job)) } else { 0 })

  Job.all.sum(job => Int(@cost(job)))
}

pub fn EnteredWork.buy_by(self, job: Job) -> Day? { @buy_by_dates.get(job) }

pub fn EnteredWork.set_buy_by(edit self, job: Job, day: RecentDay?) {
  claim every other: Job {
    @buy_by(other) == if other == job { day } else { (old self).buy_by(other) }
  }

  claim identical(self, EnteredWork { ..old self, buy_by_dates: @buy_by_dates })

  if day is some(given) { @buy_by_dates[job] = given } else { _ = @buy_by_dates.swap_remove(job) }
}

pub fn EnteredWork.set_planned(edit self, job: Job, is_planned: Bool) {
  claim @has(job) == is_planned
  claim every other: Job { other == job or @has(other) == (old self).has(other) }
  claim identical(@prices, old @prices)

  if is_planned { _ = @planned.add(job) } else { _ = @planned.swap_remove(job) }
}

pub fn EnteredWork.set_price(edit self, job: Job, price: Price) {
  claim @price(job) == price
  claim every other: Job { other == job or @price(other) == (old self).price(other) }
  claim identical(@planned, old @planned)

  @prices[job] = price
}

// The same work, as if no other job were planned.
pub fn EnteredWork.only(self, jobs: [Job]) -> EnteredWork {
  claim every job: Job { result.has(job) == (@has(job) and jobs.has(job)) }
  claim identical(result, EnteredWork { ..self, planned: result.planned })

  EnteredWork { ..self, planned: Set.of(@jobs().filter(job => jobs.has(job))) }
}

test "only planned jobs are counted, at their quoted or typical prices" {
  var work = EnteredWork.of([(:heat_pump, 9_000), (:walls, 100)])
  work.set_planned(:attic, true)
  work.set_planned(:walls, false)
  expect work.jobs() == [:attic, :heat_pump]
  expect work.total_cost() == 11_400

  work.set_planned(:walls, true)
  expect work.total_cost() == 11_500
}
