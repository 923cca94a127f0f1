// The purchases that each ticked claim has covered.
part of progress

// This is none for a claim from an older save, which has no such record.
pub fn Progress.claimed_jobs(self, program: Program) -> read List<Job>? { @claimed.get(program) }

pub fn Progress.has_claimed(self, program: Program, job: Job) -> Bool {
  @claimed.get(program) is some(jobs) and jobs.has(job)
}

// The purchases that a ticked claim is counted for and hasn't covered, so that it's open again.
pub fn Progress.bought_since(self, step: Step, work: Work) -> List<Job> {
  claim every job: Job {
    result.has(job)
      == (step is :collect(program)
        and @claimed.has(program)
        and work.counts(program, job)
        and @is_bought(job)
        and not @has_claimed(program, job))
  }

  :collect(program) = step else return []
  covered = @claimed.get(program) else return []
  Job.all.filter(job => @is_bought(job) and work.counts(program, job) and not covered.has(job))
}

fn Progress.tick_claim(edit self, program: Program, work: Work) {
  @ticks[:collect(program)] = work.jobs()
  @claimed[program] = @to_claim_for(program, work)
}

fn Progress.to_claim_for(self, program: Program, work: Work) -> List<Job> {
  claim every job: Job {
    result.has(job)
      == (@is_bought(job) and (work.counts(program, job) or @has_claimed(program, job)))
  }

  Job.all.filter(
    job => @is_bought(job) and (work.counts(program, job) or @has_claimed(program, job))
  )
}

// A claim covers the purchases that it's counted for now, and those that it had covered before.
pub proof fn a_claim_covers_just_what_is_bought(
  before: Progress,
  step: Step,
  checklist: Checklist,
  today: Day,
) {
  spec after = before.with_tick(step, checklist, today)
  claim if step is :collect(program) { after.claimed.has(program) }
  claim every program: Program {
    if step == :collect(program) {
      every job: Job {
        after.has_claimed(program, job)
          == (before.is_bought(job)
            and (checklist.work.counts(program, job) or before.has_claimed(program, job)))
      }
    } else {
      after.claimed.get(program) == before.claimed.get(program)
    }
  }
}

// The harm to avoid is that a claim shows as done while it's counted for a job that she bought
// after making it. A claim covers only what's bought, and no purchase adds to that, as proved
// above.
pub proof fn no_purchase_hides_behind_a_claim(
  progress: Progress,
  program: Program,
  job: Job,
  work: Work,
) {
  require progress.claimed.has(program) and not progress.has_claimed(program, job)

  claim if progress.is_bought(job) and work.counts(program, job) {
    not progress.is_done(:collect(program), work)
  }
}
