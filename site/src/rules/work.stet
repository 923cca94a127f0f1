// The work that a household plans, what each job costs and when it has to be bought, the aid
// that it can't have, and the amounts that have been approved for it or taken off its invoices.
import json { Json }
import ./catalog { Program }
import ./days { Day, RecentDay }
import ./job { Job }
import ./money { Dollars, Price }
import ./purchase { Invoice, Loss }

// A job keeps its price and its date while it's out of the plan, in case it's put back.
pub type Work {
  planned: Set<Job> = Set(),
  prices: Map<Job, Price> = Map(),
  buy_by_dates: Map<Job, Day> = Map(),
  // The programs that pay nothing for each job. This follows from her ticks, so it isn't saved.
  lost: Map<Job, Map<Program, Loss>> = Map(),
  // Nor do these, whose approvals are expected on the days given. This follows from her dates.
  too_slow: Map<Job, Map<Program, Int>> = Map(),
  // The amounts in her approval letters. They're saved with her ticks, and not here.
  approved: Map<(Program, Job), Price> = Map(),
  // So are the invoices of her ticked purchases, even those whose jobs are out of the plan.
  invoices: Map<Job, Invoice> = Map(),
}

pub Work is Json { skip lost, too_slow, approved, invoices }

pub fn Work.of(quotes: [(Job, Price)]) -> Work {
  var work = Work {}
  for (job, price) in quotes {
    work.set_planned(job, true)
    work.set_price(job, price)
  }

  work
}

pub fn Work.has(self, job: Job) -> Bool { @planned.has(job) }

pub fn Work.jobs(self) -> List<Job> {
  claim every job: Job { result.has(job) == @has(job) }

  Job.all.filter(job => @has(job))
}

pub fn Work.price(self, job: Job) -> Price {
  claim @is_quoted(job) or result == job.typical_price

  @prices.get(job) else job.typical_price
}

pub fn Work.is_quoted(self, job: Job) -> Bool { @prices.has(job) }

pub fn Work.unquoted_jobs(self) -> List<Job> {
  claim every job: Job { result.has(job) == (@has(job) and not @is_quoted(job)) }

  @jobs().filter(job => not @is_quoted(job))
}

// A job that isn't planned costs nothing, so it can't draw any aid.
pub fn Work.cost(self, job: Job) -> Dollars {
  claim if @jobs().has(job) { result == @price(job) } else { result == 0 }

  if @has(job) { @price(job) } else { 0 }
}

pub fn Work.total_cost(self) -> Int {
  claim result == Job.all.sum(job => if @has(job) { Int(@price(job)) } else { 0 })

  Job.all.sum(job => Int(@cost(job)))
}

pub fn Work.loss(self, program: Program, job: Job) -> Loss? { (try @lost.get(job)).get(program) }

pub fn Work.has_lost(self, program: Program, job: Job) -> Bool { @loss(program, job) is not none }

// The day on which its approval is expected, if that's too late for this job.
pub fn Work.late_approval(self, program: Program, job: Job) -> Int? {
  (try @too_slow.get(job)).get(program)
}

pub fn Work.is_too_slow(self, program: Program, job: Job) -> Bool {
  @late_approval(program, job) is not none
}

pub fn Work.has_slow_aid(self) -> Bool { @too_slow.any((_, approvals) => not approvals.is_empty()) }

// Whether the program is counted for this job, in any group that has the program.
pub fn Work.counts(self, program: Program, job: Job) -> Bool {
  claim result
    == (@jobs().has(job)
      and program.terms().jobs.has(job)
      and not @has_lost(program, job)
      and not @is_too_slow(program, job))

  @has(job)
    and program.covers(job)
    and not @has_lost(program, job)
    and not @is_too_slow(program, job)
}

pub fn Work.set_lost(edit self, job: Job, losses: Map<Program, Loss>) {
  claim every program: Program { @loss(program, job) == losses.get(program) }
  claim every other: Job {
    every program: Program {
      other == job or @loss(program, other) == (old self).loss(program, other)
    }
  }

  claim identical(@planned, old @planned) and identical(@prices, old @prices)

  @lost[job] = losses
}

pub fn Work.set_too_slow(edit self, job: Job, approvals: Map<Program, Int>) {
  claim every program: Program { @late_approval(program, job) == approvals.get(program) }
  claim every other: Job {
    every program: Program {
      other == job or @late_approval(program, other) == (old self).late_approval(program, other)
    }
  }

  claim identical(self, Work { ..old self, too_slow: @too_slow })

  @too_slow[job] = approvals
}

pub fn Work.approved_amount(self, program: Program, job: Job) -> Price? {
  @approved.get((program, job))
}

pub fn Work.set_approved(edit self, take amounts: Map<(Program, Job), Price>) {
  claim identical(self, Work { ..old self, approved: amounts })

  @approved = amounts
}

pub fn Work.invoiced(self, program: Program, job: Job) -> Dollars? {
  (try @invoices.get(job)).get(program)
}

// How much of the program's cap her invoices have used.
pub fn Work.spent(self, program: Program) -> Int {
  claim result >= 0
  claim result == Job.all.sum(job => Int(@invoiced(program, job) else 0))

  Job.all.sum(job => Int(@invoiced(program, job) else 0))
}

pub fn Work.set_invoices(edit self, take invoices: Map<Job, Invoice>) {
  claim identical(self, Work { ..old self, invoices })

  @invoices = invoices
}

pub fn Work.buy_by(self, job: Job) -> Day? { @buy_by_dates.get(job) }

pub fn Work.set_buy_by(edit self, job: Job, day: RecentDay?) {
  claim every other: Job {
    @buy_by(other) == if other == job { day } else { (old self).buy_by(other) }
  }

  claim identical(self, Work { ..old self, buy_by_dates: @buy_by_dates })

  if day is some(given) { @buy_by_dates[job] = given } else { _ = @buy_by_dates.swap_remove(job) }
}

pub fn Work.set_planned(edit self, job: Job, is_planned: Bool) {
  claim @has(job) == is_planned
  claim every other: Job { other == job or @has(other) == (old self).has(other) }
  claim identical(@prices, old @prices)

  if is_planned { _ = @planned.add(job) } else { _ = @planned.swap_remove(job) }
}

// The same work, as if no other job were planned.
pub fn Work.only(self, jobs: [Job]) -> Work {
  claim every job: Job { result.has(job) == (@has(job) and jobs.has(job)) }
  claim identical(result, Work { ..self, planned: result.planned })

  Work { ..self, planned: Set.of(@jobs().filter(job => jobs.has(job))) }
}

pub fn Work.set_price(edit self, job: Job, price: Price) {
  claim @price(job) == price
  claim every other: Job { other == job or @price(other) == (old self).price(other) }
  claim identical(@planned, old @planned)

  @prices[job] = price
}

test "only planned jobs are counted, at their quoted or typical prices" {
  var work = Work.of([(:heat_pump, 9_000), (:walls, 100)])
  work.set_planned(:attic, true)
  work.set_planned(:walls, false)
  expect work.jobs() == [:attic, :heat_pump]
  expect work.total_cost() == 11_400

  work.set_planned(:walls, true)
  expect work.total_cost() == 11_500
}
