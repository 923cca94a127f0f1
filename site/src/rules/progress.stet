// The steps that she has ticked off. A tick counts in every group that has its step. The records
// that go with the ticks each have a part of their own, in progress/.
import json { Json }
import ./catalog { Program }
import ./checklist { Checklist, Step }
import ./days { Day, RecentDay }
import ./job { Job }
import ./money { Dollars, Price }
import ./purchase { Discounts, Invoice, Loss, Purchase }
import ./terms { Paper }
import ./work { Work }

part progress/amounts, progress/claims, progress/dates, progress/purchases, progress/saving

pub type Progress {
  // Each tick keeps the jobs that were planned then, since an approval doesn't cover later ones.
  ticks: Map<Step, List<Job>> = Map(),
  // What each job had when she ticked its purchase.
  purchases: Map<Job, Purchase> = Map(),
  // When she applied, bought, or ordered a paper. A tick from an older save has no date.
  dates: Map<Step, Day> = Map(),
  // What each program's approval letter gives for a job.
  amounts: Map<(Program, Job), Price> = Map(),
  // The purchases that each ticked claim has covered. A claim from an older save has no entry.
  claimed: Map<Program, List<Job>> = Map(),
}
  // A purchase's record comes and goes with its tick, and a claim's doesn't outlast its own.
  claim every job: Job { @purchases.has(job) == @ticks.has(:buy(job)) }
  claim every program, _ in @claimed { @ticks.has(:collect(program)) }
  // No amount outlasts the approval that it came with.
  claim every key, _ in @amounts {
    @ticks.get(:get_approval(key.0)) is some(jobs) and jobs.has(key.1)
  }

pub fn Progress.new() -> Progress {
  claim every step: Step { not result.ticks.has(step) }

  Progress {}
}

// Whether the job was planned when this step was ticked.
pub spec fn Progress.is_ticked_for(self, step: Step, job: Job) -> Bool {
  @ticks.get(step) is some(jobs) and jobs.has(job)
}

// A step that's ticked may still be open again, as `is_done` says.
pub fn Progress.is_ticked(self, step: Step) -> Bool { @ticks.has(step) }

pub fn Progress.has_covered(self, step: Step, job: Job) -> Bool {
  claim result == @is_ticked_for(step, job)

  @ticks.get(step) is some(jobs) and jobs.has(job)
}

pub fn Progress.has_paper(self, paper: Paper) -> Bool { @ticks.has(:obtain(paper)) }

pub fn Progress.has_applied(self, program: Program, job: Job) -> Bool {
  claim result == @is_ticked_for(:apply(program), job)

  @has_covered(:apply(program), job)
}

pub fn Progress.has_approved(self, program: Program, job: Job) -> Bool {
  claim result == @is_ticked_for(:get_approval(program), job)

  @has_covered(:get_approval(program), job)
}

pub fn Progress.is_done(self, step: Step, work: Work) -> Bool {
  // Quotes have to cover all the work, and a program's steps all the work that it pays for.
  spec to_cover = match step {
    :get_quotes => Job.all
    :apply(program) | :get_approval(program) | :collect(program) => program.terms().jobs
    :obtain(_) | :buy(_) => []
  }

  spec is_covered = every job in to_cover {
    if work.has(job) { @is_ticked_for(step, job) }
  }

  // A claim also has to cover each purchase that it's counted for, unless it has no record.
  spec is_claimed = if step is :collect(program) and @claimed.has(program) {
    every job: Job {
      if work.counts(program, job) and @is_bought(job) { @has_claimed(program, job) }
    }
  } else {
    true
  }

  claim result == (@ticks.has(step) and is_covered and is_claimed)

  @ticks.has(step) and @added_since(step, work).is_empty() and @bought_since(step, work).is_empty()
}

// The jobs that were planned after this step was ticked, and that it has to be done again for.
pub fn Progress.added_since(self, step: Step, work: Work) -> List<Job> {
  claim every job: Job {
    result.has(job)
      == (@ticks.has(step)
        and work.has(job)
        and step.has_to_cover(job)
        and not @is_ticked_for(step, job))
  }

  covered = @ticks.get(step) else return []
  work.jobs().filter(job => step.has_to_cover(job) and not covered.has(job))
}

// Her progress once the step is ticked. This doesn't ask whether it's locked, so call `locks.tick`.
// Each part ends with a proof of what this does to that part's record.
internal fn Progress.with_tick(self, step: Step, checklist: Checklist, today: Day) -> Progress {
  claim result.is_done(step, checklist.work)
  claim every job: Job { result.is_ticked_for(step, job) == checklist.work.has(job) }
  claim every other: Step {
    other == step or result.ticks.get(other) == @ticks.get(other)
  }

  var after = copy self
  match step {
    :get_quotes | :obtain(_) => after.ticks[step] = checklist.work.jobs()
    :apply(program) => after.tick_application(program, checklist.work, today)
    :get_approval(program) => after.tick_approval(program, checklist.work)
    :buy(job) => after.tick_purchase(job, checklist, today)
    :collect(program) => after.tick_claim(program, checklist.work)
  }

  after
}

pub fn Progress.untick(edit self, step: Step) {
  claim every work: Work { not @is_done(step, work) }
  claim every other: Step {
    other == step or @ticks.get(other) == (old @ticks).get(other)
  }

  claim every job: Job {
    @purchases.get(job) == if step == :buy(job) { none } else { (old @purchases).get(job) }
  }

  claim every program: Program {
    @claimed.get(program)
      == if step == :collect(program) { none } else { (old @claimed).get(program) }
  }

  claim every other: Step {
    @date_of(other)
      == if other == step and step is not :obtain(_) { none } else { (old self).date_of(other) }
  }

  claim every job: Job {
    every program: Program {
      @amount_of(program, job)
        == if step == :get_approval(program) { none } else { (old self).amount_of(program, job) }
    }
  }

  @amounts.retain((key, _) => step != :get_approval(key.0))
  if step is :buy(job) { _ = @purchases.swap_remove(job) }
  if step is :collect(program) { _ = @claimed.swap_remove(program) }
  _ = @ticks.swap_remove(step)
  if step is not :obtain(_) { _ = @dates.swap_remove(step) }
}
