// The amounts in her approval letters.
part of progress

pub fn Progress.approved_amounts(self) -> Map<(Program, Job), Price> { @amounts }

pub fn Progress.amount_of(self, program: Program, job: Job) -> Price? {
  @amounts.get((program, job))
}

// The planned jobs that this program's approval covered, each of which can have an amount.
pub fn Progress.approved_jobs(self, program: Program, work: Work) -> List<Job> {
  claim every job: Job {
    result.has(job)
      == (work.has(job)
        and program.terms().jobs.has(job)
        and @is_ticked_for(:get_approval(program), job))
  }

  work.jobs().filter(job => program.covers(job) and @has_approved(program, job))
}

// This does nothing if the approval isn't ticked for the job, as when another tab has unticked it.
pub fn Progress.set_amount(edit self, program: Program, job: Job, amount: Price?) {
  spec is_approved = (old self).is_ticked_for(:get_approval(program), job)
  claim every other_job: Job {
    every other: Program {
      @amount_of(other, other_job)
        == if is_approved and other == program and other_job == job {
          amount
        } else {
          (old self).amount_of(other, other_job)
        }
    }
  }

  claim identical(self, Progress { ..old self, amounts: @amounts })

  if not @has_approved(program, job) { return }
  match amount {
    some(given) => @amounts[(program, job)] = given
    none => _ = @amounts.swap_remove((program, job))
  }
}

fn Progress.tick_approval(edit self, program: Program, work: Work) {
  @amounts.retain((key, _) => key.0 != program or work.has(key.1))
  @ticks[:get_approval(program)] = work.jobs()
}

// An approval that's ticked again keeps its amounts for the jobs that it still covers.
pub proof fn a_tick_drops_just_the_amounts_it_leaves_out(
  before: Progress,
  step: Step,
  checklist: Checklist,
  today: Day,
) {
  spec after = before.with_tick(step, checklist, today)
  claim every job: Job {
    every program: Program {
      is_dropped = step == :get_approval(program) and not checklist.work.has(job)
      after.amount_of(program, job)
        == if is_dropped { none } else { before.amount_of(program, job) }
    }
  }
}
