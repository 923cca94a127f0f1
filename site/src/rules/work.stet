// Her work as it stands: what she entered, and what her ticks and dates have done to its aid.
import ./catalog { Program }
import ./entered { EnteredWork }
import ./job { Job }
import ./money { Dollars, Price }
import ./purchase { Invoice, Loss }

// `Schedule.household` makes this, and it's never saved.
pub data Work {
  entered: EnteredWork,
  // The programs that pay nothing for each bought job.
  lost: Map<Job, Map<Program, Loss>>,
  // The programs that are too slow for each job, and the days that their approvals are expected.
  too_slow: Map<Job, Map<Program, Int>>,
  // The amounts in her approval letters.
  approved: Map<(Program, Job), Price>,
  // The invoices of her ticked purchases, even those whose jobs are out of the plan.
  invoices: Map<Job, Invoice>,
}

pub fn Work.has(self, job: Job) -> Bool { @entered.has(job) }
pub fn Work.jobs(self) -> List<Job> { @entered.jobs() }
pub fn Work.cost(self, job: Job) -> Dollars { @entered.cost(job) }
pub fn Work.total_cost(self) -> Int { @entered.total_cost() }

// The same work, as if no other job were planned.
pub fn Work.only(self, jobs: [Job]) -> Work { Work { ..self, entered: @entered.only(jobs) } }

pub fn Work.loss(self, program: Program, job: Job) -> Loss? { (try @lost.get(job)).get(program) }

pub fn Work.has_lost(self, program: Program, job: Job) -> Bool { @loss(program, job) is not none }

// The one reason that she's given for all of the planned jobs that the program has lost, if any.
pub fn Work.main_loss(self, program: Program) -> Loss? {
  claim (result is none) == every job in @jobs() { not @has_lost(program, job) }
  claim (result == :bought_first) == any job in @jobs() { @loss(program, job) == :bought_first }

  losses = @jobs().filter_map(job => @loss(program, job))
  if losses.has(:bought_first) { :bought_first } else { losses.first() }
}

// The day on which its approval is expected, if that's too late for this job.
pub fn Work.late_approval(self, program: Program, job: Job) -> Int? {
  (try @too_slow.get(job)).get(program)
}

pub fn Work.is_too_slow(self, program: Program, job: Job) -> Bool {
  @late_approval(program, job) is not none
}

pub fn Work.has_slow_aid(self) -> Bool { @too_slow.any((_, approvals) => not approvals.is_empty()) }

// Whether the program is counted for this job, in any group that has the program.
pub fn Work.counts(self, program: Program, job: Job) -> Bool {
  claim result
    == (@jobs().has(job)
      and program.terms().jobs.has(job)
      and not @has_lost(program, job)
      and not @is_too_slow(program, job))

  @has(job)
    and program.covers(job)
    and not @has_lost(program, job)
    and not @is_too_slow(program, job)
}

pub fn Work.approved_amount(self, program: Program, job: Job) -> Price? {
  @approved.get((program, job))
}

pub fn Work.invoiced(self, program: Program, job: Job) -> Dollars? {
  (try @invoices.get(job)).get(program)
}

// How much of the program's cap her invoices have used.
pub fn Work.spent(self, program: Program) -> Int {
  claim result >= 0
  claim result == Job.all.sum(job => Int(@invoiced(program, job) else 0))

  Job.all.sum(job => Int(@invoiced(program, job) else 0))
}
