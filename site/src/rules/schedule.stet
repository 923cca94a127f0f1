// What arrives when, what's too slow, and what's out of a claim's reach. Papers are obtained side
// by side, and so are approvals.
import ./catalog { Program }
import ./checklist { Checklist, Step }
import ./days { Day }
import ./entered { EnteredHousehold, EnteredWork }
import ./household { Household }
import ./job { Job }
import ./progress { Progress }
import ./terms { Paper }
import ./work { Work }

pub data Schedule { progress: Progress, today: Day }

// This is none once she has the paper.
pub fn Schedule.paper_day(self, paper: Paper) -> Int? {
  spec due = (@progress.date_of(:obtain(paper)) else @today) + 7 * paper.weeks
  claim result == if @progress.has_paper(paper) { none } else { some(max(due, Int(@today))) }

  if @progress.has_paper(paper) { return none }
  @weeks_after(@progress.date_of(:obtain(paper)) else @today, paper.weeks)
}

// This is none if the job needs no approval from the program, or has it.
pub fn Schedule.approval_day(self, program: Program, job: Job) -> Int? {
  spec wait = 7 * (program.terms().approval_weeks else 0)
  spec papers = program.terms().papers
  claim (result is none)
    == (program.terms().approval_weeks is none or @progress.has_approved(program, job))
  claim if result is some(day) and @progress.has_applied(program, job) {
    if @progress.date_of(:apply(program)) is some(applied) {
      day == max(applied + wait, Int(@today))
    } else {
      day == @today
    }
  }

  claim if result is some(day) and not @progress.has_applied(program, job) {
    day >= @today + wait
      and (every paper in papers {
        if @paper_day(paper) is some(arrival) { day >= arrival + wait }
      })
      and (day == @today + wait or any paper in papers { @paper_day(paper) == day - wait })
  }

  weeks = try program.terms().approval_weeks
  if @progress.has_approved(program, job) { return none }
  if @progress.has_applied(program, job) {
    applied = @progress.date_of(:apply(program)) else return @today
    return @weeks_after(applied, weeks)
  }

  ready = program.terms().papers.map(paper => @paper_day(paper) else @today).max() else @today
  @weeks_after(ready, weeks)
}

// The day of the last approval that a purchase waits for, or none if it waits for none. Possible
// programs count too, since buying before their approvals would lose them.
pub fn Schedule.earliest_purchase(self, job: Job, checklist: Checklist) -> Int? {
  spec work = checklist.work
  claim every program: Program {
    if checklist.steps.has(:get_approval(program))
        and work.counts(program, job)
        and @approval_day(program, job) is some(day) {
      result is some(earliest) and day <= earliest
    }
  }

  claim result is none or any program: Program {
    checklist.steps.has(:get_approval(program))
      and work.counts(program, job)
      and @approval_day(program, job) == result
  }

  counted = Program.all.filter(
    program => checklist.work.counts(program, job) and checklist.steps.has(:get_approval(program))
  )
  prove every program: Program {
    counted.has(program)
      == (checklist.work.counts(program, job) and checklist.steps.has(:get_approval(program)))
  }

  counted.filter_map(program => @approval_day(program, job)).max()
}

// Anything overdue is expected today.
fn Schedule.weeks_after(self, start: Int, weeks: Int) -> Int { max(start + 7 * weeks, @today) }

// A date that has passed counts as today, and one for a job that's bought or unplanned doesn't
// count.
pub fn Schedule.buy_by(self, job: Job, work: EnteredWork) -> Day? {
  if not work.has(job) or @progress.is_bought(job) { return none }
  max(try work.buy_by(job), @today)
}

// The "Buy by" date that she gave, if it's being counted as today.
pub fn Schedule.passed_date(self, job: Job, work: EnteredWork) -> Day? {
  given = try work.buy_by(job)
  if given < try @buy_by(job, work) { given } else { none }
}

// The day on which the program's approval is expected, if that's too late for the job.
fn Schedule.late_approval(self, program: Program, job: Job, work: EnteredWork) -> Int? {
  claim result
    == if work.has(job)
        and not @progress.is_bought(job)
        and program.terms().jobs.has(job)
        and work.buy_by(job) is some(date)
        and @approval_day(program, job) is some(day)
        and day > date
        and day > @today {
          some(day)
        } else {
          none
        }

  if not program.covers(job) { return none }
  (last, expected) = (try @buy_by(job, work), try @approval_day(program, job))
  if expected > last { expected } else { none }
}

// Her household as it stands today, with her amounts and without the aid that's lost or too slow.
pub fn Schedule.household(self, entered: EnteredHousehold) -> Household {
  claim identical(result.answers, entered.answers) and identical(result.left_out, entered.left_out)
  claim identical(result.work.entered, entered.work)
  claim every job: Job {
    every program: Program {
      result.work.loss(program, job) == @progress.loss(program, job)
        and result.work.late_approval(program, job) == @late_approval(program, job, entered.work)
        and result.work.approved_amount(program, job) == @progress.amount_of(program, job)
        and result.work.invoiced(program, job) == @progress.invoiced(program, job)
    }
  }

  (approved, invoices) = (@progress.approved_amounts(), @progress.invoices())
  var work = Work { entered: entered.work, lost: Map(), too_slow: Map(), approved, invoices }
  for at, job in Job.all {
    invariant every other: Job {
      Int(other) < at or not (work.lost.has(other) or work.too_slow.has(other))
    }

    invariant every earlier in Job.all[..at] {
      every program: Program {
        work.loss(program, earlier) == @progress.loss(program, earlier)
          and work.late_approval(program, earlier) == @late_approval(program, earlier, entered.work)
      }
    }

    // Every ledger copies these maps, so a job has an entry only if it may need one.
    if @progress.is_bought(job) {
      work.lost[job] = @progress.losses(job)
    } else if entered.work.buy_by(job) is not none {
      work.too_slow[job] = @late_approvals(job, entered.work)
    }
  }

  Household { answers: entered.answers, work, left_out: entered.left_out }
}

fn Schedule.late_approvals(self, job: Job, work: EnteredWork) -> Map<Program, Int> {
  claim every program: Program { result.get(program) == @late_approval(program, job, work) }

  var approvals = Map<Program, Int>()
  for at, program in Program.all {
    invariant every other: Program {
      approvals.get(other) == if Int(other) < at { @late_approval(other, job, work) } else { none }
    }

    if @late_approval(program, job, work) is some(day) { approvals[program] = day }
  }

  approvals
}

// The last day that a step has of itself, apart from those of the steps that wait for it.
pub fn Schedule.own_deadline(self, step: Step, work: Work) -> Int? {
  match step {
    :buy(job) => Int(try @buy_by(job, work.entered))
    :collect(program) => (try @first_purchase(program, work)) + try program.terms().claim_days
    else => none
  }
}

// Whether the job is unbought, and its earliest day is after the own last day of the program's
// claim. One that waits for no approval can be bought today.
pub fn Schedule.is_out_of_reach(self, job: Job, program: Program, checklist: Checklist) -> Bool {
  spec progress = @progress
  spec work = checklist.work
  spec earliest = @earliest_purchase(job, checklist) else @today
  claim result
    == (not progress.is_bought(job) and any other: Job {
      work.counts(program, other)
        and not progress.has_claimed(program, other)
        and progress.date_of(:buy(other)) is some(bought)
        and program.terms().claim_days is some(allowed)
        and earliest > bought + allowed
    })

  if @progress.is_bought(job) { return false }
  last_day = @own_deadline(:collect(program), checklist.work) else return false
  (@earliest_purchase(job, checklist) else @today) > last_day
}

// The earliest dated purchase that the program is counted for, and that its claim hasn't covered.
fn Schedule.first_purchase(self, program: Program, work: Work) -> Int? {
  claim every job: Job {
    if work.counts(program, job)
        and not @progress.has_claimed(program, job)
        and @progress.date_of(:buy(job)) is some(day) {
      result is some(first) and first <= day
    }
  }

  claim if result is some(first) {
    any job: Job {
      work.counts(program, job)
        and not @progress.has_claimed(program, job)
        and @progress.date_of(:buy(job)) is some(day)
        and day == first
    }
  }

  unclaimed =
    Job.all.filter(job => work.counts(program, job) and not @progress.has_claimed(program, job))
  Int(try unclaimed.filter_map(job => @progress.date_of(:buy(job))).min())
}
