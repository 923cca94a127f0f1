// What a checklist warns her of: steps that she did out of order, and rivals that she has gone for.
import ./catalog { Program }
import ./checklist { Checklist, Step }
import ./household { Household }
import ./job { Job }
import ./progress { Progress }

// The steps that a finished step was done without, which may have cost her aid.
pub fn skipped(progress: Progress, step: Step, checklist: Checklist) -> List<Step> {
  claim every other in result { step.waits_for(other, checklist.work) }

  // A purchase puts at risk just those programs that are counted for its job, with no approval now.
  claim if step is :buy(job) and checklist.steps.has(step) {
    every program: Program {
      approval = Step.get_approval(program)
      result.has(approval)
        == (progress.is_ticked(step)
          and checklist.steps.has(approval)
          and checklist.work.counts(program, job)
          and not progress.is_lost(program, job)
          and not progress.is_ticked_for(approval, job))
    }
  }

  if not progress.is_done(step, checklist.work) { return [] }

  // A claim has skipped nothing for a job that it didn't cover, since buying that reopens it.
  work = if step is :collect(program) and progress.claimed_jobs(program) is some(covered) {
    checklist.work.only(covered)
  } else {
    checklist.work
  }

  jobs = work.jobs().filter(job => step.leads_to_aid_for(job))
  checklist.steps.filter(
    other => step.waits_for(other, work) and jobs.any(job => is_missing_for(progress, other, job))
  )
}

// A job that's lost to a program has no more need of its approval.
fn is_missing_for(progress: Progress, step: Step, job: Job) -> Bool {
  claim if step is :get_approval(program) {
    result
      == (program.terms().jobs.has(job)
        and not progress.is_lost(program, job)
        and not progress.is_ticked_for(step, job))
  }

  if not step.leads_to_aid_for(job) { return false }
  if step is :get_approval(program) and progress.is_lost(program, job) { return false }
  not progress.is_ticked(step) or (step.has_to_cover(job) and not progress.has_covered(step, job))
}

// The programs that exclude this one, and that she has claimed or applied for, in any group. An
// application lapses if its program is left out or ruled out. A claim doesn't, and a discount that
// she took counts as one.
pub fn rivals_taken(progress: Progress, program: Program, household: Household) -> List<Program> {
  claim every rival in result { program.excludes(rival) }

  // The harm to avoid is that she's sent, unwarned, to claim two programs that cancel each other.
  claim every rival: Program {
    is_taken = progress.is_ticked(:collect(rival))
      or (any job: Job { progress.took_discount(rival, job) })
      or (progress.is_done(:apply(rival), household.work)
        and household.status(rival) is :eligible | :possible)
    if is_taken and rival.excludes(program) { result.has(rival) }
  }

  program.rivals().filter(rival => {
    has_applied = progress.is_ticked(:apply(rival)) or progress.is_ticked(:get_approval(rival))
    has_lapsed = household.left_out.has(rival) or household.status(rival) == :not_eligible
    progress.is_ticked(:collect(rival))
      or progress.has_discount_from(rival)
      or (has_applied and not has_lapsed)
  })
}
