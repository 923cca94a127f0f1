// The steps for claiming a group, in an order that keeps each of its programs valid.
import json { Json }
import ./catalog { Program }
import ./schedule
import ./terms { Paper }
import ./work { Job, Work }

pub type Step =
  | get_quotes
  | obtain(Paper)
  | apply(Program)
  | get_approval(Program)
  | buy(Job)
  | collect(Program)

pub Step is Json

pub table Stage | title: Str {
  prepare       | "Get ready"
  apply         | "Apply"
  wait          | "Wait for every approval"
  buy           | "Only now, buy"
  collect       | "Claim, in this order"
}

pub fn Step.stage(self) -> Stage {
  match self {
    :get_quotes | :obtain(_) => :prepare
    :apply(_) => :apply
    :get_approval(_) => :wait
    :buy(_) => :buy
    :collect(_) => :collect
  }
}

// Whether `other` has to be done first, if it's in the same checklist.
pub fn Step.waits_for(self, other: Step, work: Work) -> Bool {
  match (self, other) {
    (:apply(_), :get_quotes) => true
    (:apply(program), :obtain(paper)) => program.terms().papers.has(paper)
    (:get_approval(program), :apply(applied)) => program == applied
    (:buy(_), :get_approval(_)) => true
    (:collect(program), :buy(job)) => program.covers(job)
    (:collect(program), :collect(earlier)) => is_reduced_by(program, earlier, work)
    else => false
  }
}

// A claim for such a program has to state the earlier one's aid.
fn is_reduced_by(program: Program, earlier: Program, work: Work) -> Bool {
  program.counts_other_aid()
    and Int(earlier) < Int(program)
    and program.terms().jobs.any(job => work.has(job) and earlier.covers(job))
}

pub type Checklist { pub readonly work: Work, pub readonly steps: List<Step> }
  // No step comes before one that it waits for.
  claim every i, step in @steps {
    every j, other in @steps {
      if step.waits_for(other, @work) { j < i }
    }
  }
  // The harm to avoid is that she works down the list, buys, and then finds an approval to get.
  claim every i, step in @steps {
    every j, other in @steps {
      if step is :buy(_) and other is :apply(_) | :get_approval(_) { j < i }
    }
  }

pub fn Checklist.new(work: Work, programs: [Program]) -> Checklist {
  claim every program: Program {
    result.steps.has(:get_approval(program)) == (programs.has(program) and program.needs_approval())
  }

  claim every program: Program {
    result.steps.has(:apply(program)) == result.steps.has(:get_approval(program))
  }

  claim every job: Job { result.steps.has(:buy(job)) == work.has(job) }

  needed = every_step().filter(step => step.is_needed(work, programs))
  Checklist { work, steps: needed.sorted_by(step => (Int(step.stage()), step.place_in_stage())) }
}

fn every_step() -> List<Step> {
  claim every step: Step { result.has(step) }

  [Step.get_quotes]
    + Paper.all.map(paper => Step.obtain(paper))
    + Program.all.map(program => Step.apply(program))
    + Program.all.map(program => Step.get_approval(program))
    + Job.all.map(job => Step.buy(job))
    + Program.all.map(program => Step.collect(program))
}

fn Step.is_needed(self, work: Work, programs: [Program]) -> Bool {
  match self {
    :get_quotes => true
    :obtain(paper) => programs.any(program => program.terms().papers.has(paper))
    :apply(program) | :get_approval(program) => programs.has(program) and program.needs_approval()
    :buy(job) => work.has(job)
    :collect(program) => programs.has(program) and program.terms().payout != :discount
  }
}

// The slowest application goes in first, and the quickest approval comes back first. Claims go by
// their deadlines, and are followed by those that count other aid, in the order that they pay.
fn Step.place_in_stage(self) -> (Int, Int) {
  match self {
    :apply(program) => (0, -schedule.approval_weeks(program))
    :get_approval(program) => (0, schedule.approval_weeks(program))
    :collect(program) if program.counts_other_aid() => (1, Int(program))
    :collect(program) => (0, program.terms().claim_days else 0)
    else => (0, 0)
  }
}
