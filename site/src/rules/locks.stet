// Which steps a step still waits for. It can't be ticked until there are none.
import ./catalog { Program }
import ./checklist { Checklist, Step }
import ./days { Day }
import ./group { Group }
import ./job { Job }
import ./ledger { Ledger }
import ./progress { Progress }
import ./schedule { Schedule }
import ./work { Work }

// A purchase needs each approval only for its own job, even if another job has reopened that step.
// A claim waits as if the jobs that are out of its reach weren't planned.
pub fn is_waiting(step: Step, other: Step, schedule: Schedule, checklist: Checklist) -> Bool {
  spec work = if step is :collect(program) {
    awaited_work(program, schedule, checklist)
  } else {
    checklist.work
  }

  spec is_met = if step is :buy(job) {
    schedule.progress.is_ticked_for(other, job)
  } else {
    schedule.progress.is_done(other, work)
  }

  claim result == (step.waits_for(other, work) and not is_met)
  claim if result {
    step.waits_for(other, checklist.work) and not schedule.progress.is_done(other, checklist.work)
  }

  // The harm to avoid is that a claim is locked by a purchase that can't be made by its last day.
  claim if (step, other) is (:collect(program), :buy(job)) {
    result
      == (checklist.work.counts(program, job)
        and not schedule.progress.is_bought(job)
        and not schedule.is_out_of_reach(job, program, checklist))
  }

  if not step.waits_for(other, checklist.work) { return false }
  progress = schedule.progress
  match (step, other) {
    (:buy(job), :get_approval(program)) => not progress.has_approved(program, job)
    (:collect(program), _) => {
      awaited = awaited_work(program, schedule, checklist)
      step.waits_for(other, awaited) and not progress.is_done(other, awaited)
    }
    else => not progress.is_done(other, checklist.work)
  }
}

// Her work, without the jobs that can't be bought by the own last day of the program's claim.
fn awaited_work(program: Program, schedule: Schedule, checklist: Checklist) -> Work {
  claim every job: Job {
    is_kept = not schedule.is_out_of_reach(job, program, checklist)
    result.has(job) == (checklist.work.has(job) and is_kept) and every other: Program {
      result.counts(other, job) == (checklist.work.counts(other, job) and is_kept)
    }
  }

  checklist.work.only(Job.all.filter(job => not schedule.is_out_of_reach(job, program, checklist)))
}

pub fn blockers(step: Step, schedule: Schedule, checklist: Checklist) -> List<Step> {
  claim every other: Step {
    result.has(other)
      == (checklist.steps.has(other) and is_waiting(step, other, schedule, checklist))
  }

  checklist.steps.filter(other => is_waiting(step, other, schedule, checklist))
}

// This does nothing while the step is still waiting for another, or if it isn't in the checklist.
pub fn tick(edit progress: Progress, step: Step, checklist: Checklist, today: Day) {
  spec before = Schedule { progress: old progress, today }
  spec is_unlocked = checklist.steps.has(step)
    and every other in checklist.steps { not is_waiting(step, other, before, checklist) }

  claim if is_unlocked {
    identical(progress, before.progress.with_tick(step, checklist, today))
      and progress.is_done(step, checklist.work)
  } else {
    identical(progress, before.progress)
  }

  // The harm to avoid is that she's led to take a step too soon, and loses aid by it.
  claim if is_too_soon(step, before, checklist) { identical(progress, before.progress) }

  schedule = Schedule { progress, today }
  proof too_soon_is_locked(step, schedule, checklist)
  if checklist.steps.has(step) and blockers(step, schedule, checklist).is_empty() {
    progress = schedule.progress.with_tick(step, checklist, today)
  }
}

// This is stated without `waits_for`, so that a slip there can't hide in it.
spec fn is_too_soon(step: Step, schedule: Schedule, checklist: Checklist) -> Bool {
  (progress, work) = (schedule.progress, checklist.work)
  match step {
    :get_quotes | :obtain(_) => false
    :apply(program) => not progress.is_done(:get_quotes, work)
      or any paper in program.terms().papers { not progress.is_done(:obtain(paper), work) }
    :get_approval(program) => not progress.is_done(:apply(program), work)
    :buy(job) => any other in checklist.steps {
      other is :get_approval(program)
        and work.counts(program, job)
        and not progress.is_ticked_for(other, job)
    }
    :collect(program) => any job in program.terms().jobs {
      work.counts(program, job)
        and not progress.is_done(:buy(job), work)
        and not schedule.is_out_of_reach(job, program, checklist)
    }
  }
}

proof fn too_soon_is_locked(step: Step, schedule: Schedule, checklist: Checklist) {
  claim if checklist.steps.has(step) and is_too_soon(step, schedule, checklist) {
    any other in checklist.steps { is_waiting(step, other, schedule, checklist) }
  }

  // Each of these finds the step that is waited for, in one case of `is_too_soon`.
  prove if step is :apply(_) { step.waits_for(:get_quotes, checklist.work) }
  prove if step is :apply(program) {
    every paper in program.terms().papers {
      schedule.progress.is_done(:obtain(paper), checklist.work)
        or is_waiting(step, :obtain(paper), schedule, checklist)
    }
  }

  prove if step is :get_approval(program) {
    schedule.progress.is_done(:apply(program), checklist.work)
      or is_waiting(step, :apply(program), schedule, checklist)
  }

  prove every job: Job {
    if step is :collect(program)
        and checklist.work.counts(program, job)
        and not schedule.progress.is_done(:buy(job), checklist.work)
        and not schedule.is_out_of_reach(job, program, checklist) {
      checklist.steps.has(:buy(job)) and is_waiting(step, :buy(job), schedule, checklist)
    }
  }
}

// The harm to avoid is that she buys a job before an approval that her group counts on for it,
// whether in its firm total or in its hopes.
pub proof fn no_purchase_beats_its_approvals(
  schedule: Schedule,
  group: Group,
  job: Job,
  aid: Ledger,
) {
  require identical(aid.work, group.household.work)
    and every payment in aid.payments { group.programs().has(payment.program) }
  require blockers(:buy(job), schedule, group.checklist()).is_empty()

  claim every payment in aid.payments {
    if payment.job == job
        and payment.amount > 0
        and payment.program.terms().approval_weeks is not none {
      schedule.progress.is_ticked_for(:get_approval(payment.program), job)
    }
  }
}

// She's never stuck, since the first step that she hasn't done is always unlocked.
pub proof fn the_next_step_is_unlocked(schedule: Schedule, checklist: Checklist, next: Int) {
  require 0 <= next < checklist.steps.size
  require every step in checklist.steps[..next] { schedule.progress.is_done(step, checklist.work) }

  claim blockers(checklist.steps[next], schedule, checklist).is_empty()
}
