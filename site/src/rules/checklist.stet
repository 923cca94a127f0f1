// The steps for claiming a group, in an order that keeps each of its programs valid.
import json { Json }
import ./catalog { Program }
import ./job { Job }
import ./ledger { Payment }
import ./terms { Paper }
import ./work { Work }

pub type Step =
  | get_quotes
  | obtain(Paper)
  | apply(Program)
  | get_approval(Program)
  | buy(Job)
  | collect(Program)

pub Step is Json

pub table Stage | title: Str {
  prepare       | "Get ready"
  apply         | "Apply"
  wait          | "Wait for approvals"
  buy           | "Buy each job once its approvals are in"
  collect       | "Claim"
}

pub fn Step.stage(self) -> Stage {
  match self {
    :get_quotes | :obtain(_) => :prepare
    :apply(_) => :apply
    :get_approval(_) => :wait
    :buy(_) => :buy
    :collect(_) => :collect
  }
}

// Whether the step has to be done again if this job is added to the plan.
pub fn Step.has_to_cover(self, job: Job) -> Bool {
  match self {
    :get_quotes => true
    :apply(program) | :get_approval(program) | :collect(program) => program.covers(job)
    :obtain(_) | :buy(_) => false
  }
}

// Whether the step is part of getting aid for this job.
pub fn Step.leads_to_aid_for(self, job: Job) -> Bool {
  match self {
    :obtain(_) => true
    :buy(bought) => bought == job
    else => @has_to_cover(job)
  }
}

// Whether `other` has to be done first, if it's in the same checklist. Her dates can let a claim
// off, as `locks.is_waiting` says.
pub fn Step.waits_for(self, other: Step, work: Work) -> Bool {
  claim if self is :get_quotes | :obtain(_) { not result }
  claim if self is :apply(program) {
    result
      == (other == :get_quotes or any paper in program.terms().papers { other == :obtain(paper) })
  }

  claim if self is :get_approval(program) { result == (other == :apply(program)) }
  claim if self is :buy(job) {
    result == (other is :get_approval(program) and work.counts(program, job))
  }

  claim if self is :collect(program) {
    result == any job in program.terms().jobs {
      work.counts(program, job)
        and (other == :buy(job)
          or (other is :collect(earlier) and has_to_declare(program, earlier, job, work)))
    }
  }

  match (self, other) {
    (:apply(_), :get_quotes) => true
    (:apply(program), :obtain(paper)) => program.terms().papers.has(paper)
    (:get_approval(program), :apply(applied)) => program == applied
    (:buy(job), :get_approval(program)) => work.counts(program, job)
    (:collect(program), :buy(job)) => work.counts(program, job)
    (:collect(program), :collect(earlier)) => is_reduced_by(program, earlier, work)
    else => false
  }
}

spec fn has_to_declare(program: Program, earlier: Program, job: Job, work: Work) -> Bool {
  program.terms().formula is :after_other_aid(_)
    and Int(earlier) < Int(program)
    and work.counts(earlier, job)
}

// A claim for such a program has to state the earlier one's aid.
fn is_reduced_by(program: Program, earlier: Program, work: Work) -> Bool {
  program.counts_other_aid()
    and Int(earlier) < Int(program)
    and program.terms().jobs.any(job => work.counts(program, job) and work.counts(earlier, job))
}

pub type Checklist {
  pub readonly work: Work,
  pub readonly steps: List<Step>,
  // What she's told to look for on her invoices, each in the step that buys its job.
  pub readonly discounts: List<Payment>,
}
  // No step comes before one that it waits for.
  claim every i, step in @steps {
    every j, other in @steps {
      if step.waits_for(other, @work) { j < i }
    }
  }
  // The harm to avoid is that she works down the list, buys, and then finds an approval to get.
  claim every i, step in @steps {
    every j, other in @steps {
      if step is :buy(_) and other is :apply(_) | :get_approval(_) { j < i }
    }
  }
  // A step can't wait for one that's missing, so the list has all that each of its steps needs.
  claim @steps.has(:get_quotes)
  claim every program: Program {
    if @steps.has(:apply(program)) {
      every paper in program.terms().papers { @steps.has(:obtain(paper)) }
    }
  }
  claim every program: Program {
    @steps.has(:apply(program)) == @steps.has(:get_approval(program))
  }
  claim every job: Job { @steps.has(:buy(job)) == @work.has(job) }
  // The page draws the steps stage by stage, which mustn't change their order.
  claim every i in 1..@steps.size { Int(@steps[i - 1].stage()) <= Int(@steps[i].stage()) }

pub fn Checklist.new(work: Work, programs: [Program], discounts: [Payment] = []) -> Checklist {
  claim never panics
  claim identical(result.work, work) and result.discounts == discounts
  claim every program: Program {
    result.steps.has(:get_approval(program))
      == (programs.has(program) and program.terms().approval_weeks is not none)
  }

  claim every paper: Paper {
    result.steps.has(:obtain(paper))
      == any program in programs { program.terms().papers.has(paper) }
  }

  // A discount comes off the invoice, and all other aid has to be claimed.
  claim every program: Program {
    result.steps.has(:collect(program))
      == (programs.has(program) and program.terms().payout is :check | :tax_credit)
  }

  needed = every_step().filter(step => step.is_needed(work, programs))
  steps = needed.sorted_by(step => (Int(step.stage()), step.place_in_stage()))
  Checklist { work, steps, discounts }
}

pub fn Checklist.discounts_on(self, job: Job) -> List<Payment> {
  @discounts.filter(payment => payment.job == job)
}

fn every_step() -> List<Step> {
  claim every step: Step { result.has(step) }

  [Step.get_quotes]
    + Paper.all.map(paper => Step.obtain(paper))
    + Program.all.map(program => Step.apply(program))
    + Program.all.map(program => Step.get_approval(program))
    + Job.all.map(job => Step.buy(job))
    + Program.all.map(program => Step.collect(program))
}

fn Step.is_needed(self, work: Work, programs: [Program]) -> Bool {
  match self {
    :get_quotes => true
    :obtain(paper) => programs.any(program => program.terms().papers.has(paper))
    :apply(program) | :get_approval(program) => programs.has(program) and program.needs_approval()
    :buy(job) => work.has(job)
    :collect(program) => programs.has(program) and program.terms().payout != :discount
  }
}

// The slowest application goes in first, and the quickest approval comes back first. Claims go by
// their deadlines, and are followed by those that count other aid, in the order that they pay.
fn Step.place_in_stage(self) -> (Int, Int) {
  match self {
    :apply(program) => (0, -program.weeks_to_approve())
    :get_approval(program) => (0, program.weeks_to_approve())
    :collect(program) if program.counts_other_aid() => (1, Int(program))
    :collect(program) => (0, program.terms().claim_days else 0)
    else => (0, 0)
  }
}
