// The last day for each step of a checklist.
import ./catalog { Program }
import ./checklist { Checklist, Step }
import ./job { Job }
import ./locks { is_waiting }
import ./schedule { Schedule }
import ./work { Work }

// There's an entry for each of the checklist's steps, in order. A paper's is the day to order it
// by.
pub fn last_days(schedule: Schedule, checklist: Checklist) -> List<Int?> {
  claim result.size == checklist.steps.size
  claim every at in 0..result.size { is_last_day(at, result, schedule, checklist) }

  (steps, work) = (checklist.steps, checklist.work)
  var days: List<Int?> = List.filled(steps.size, none)

  // Each step comes before those that wait for it, so theirs are known by its turn.
  for at, step in reverse steps {
    invariant every earlier in 0..at { days[earlier] is none }
    invariant every later in at..steps.size { is_last_day(later, days, schedule, checklist) }

    if not is_open(step, schedule, work) { continue }

    days[at] = due_day(step, days, schedule, checklist).map(day => day - 7 * weeks_taken(step))
  }

  days
}

// The earliest of the step's own deadline, and the last days of those that wait for it.
fn due_day(step: Step, days: [Int?], schedule: Schedule, checklist: Checklist) -> Int? {
  proved require days.size == checklist.steps.size
  claim is_due_day(result, step, days, schedule, checklist, days.size)

  var due = schedule.own_deadline(step, checklist.work)
  for at, other in checklist.steps {
    if days[at] is some(day) and is_waiting(other, step, schedule, checklist) {
      due = min(day, due else day)
    }
  }

  due
}

// An open step's last day is the day that it's due, less the weeks that it takes.
spec fn is_last_day(at: Int, days: [Int?], schedule: Schedule, checklist: Checklist) -> Bool {
  step = checklist.steps[at]
  if not is_open(step, schedule, checklist.work) { return days[at] is none }

  due = if days[at] is some(day) { some(day + 7 * weeks_taken(step)) } else { none }
  is_due_day(due, step, days, schedule, checklist, days.size)
}

// Whether this is the earliest of those days, going by the first `count` steps.
spec fn is_due_day(
  due: Int?,
  step: Step,
  days: [Int?],
  schedule: Schedule,
  checklist: Checklist,
  count: Int,
) -> Bool {
  (steps, work) = (checklist.steps, checklist.work)
  own = schedule.own_deadline(step, work)
  is_early_enough = (if own is some(limit) { is_by(due, limit) }) and every at in 0..count {
    if is_waiting(steps[at], step, schedule, checklist) and days[at] is some(limit) {
      is_by(due, limit)
    }
  }

  is_needed = due == own or any at in 0..count {
    is_waiting(steps[at], step, schedule, checklist) and due == days[at]
  }

  is_early_enough and is_needed
}

// Once a paper is ordered, all that she can do is wait for it.
fn is_open(step: Step, schedule: Schedule, work: Work) -> Bool {
  is_ordered = step is :obtain(_) and schedule.progress.date_of(step) is not none
  not is_ordered and not schedule.progress.is_done(step, work)
}

fn weeks_taken(step: Step) -> Int {
  match step {
    :obtain(paper) => paper.weeks
    :apply(program) => program.weeks_to_approve()
    else => 0
  }
}

// The harm to avoid is that she keeps to every last day, and still can't buy by her date, or claim
// in time. This states each link from a paper to a claim, without `waits_for`.
pub proof fn last_days_leave_time(
  schedule: Schedule,
  checklist: Checklist,
  program: Program,
  job: Job,
) {
  require checklist.work.counts(program, job)

  spec (progress, work) = (schedule.progress, checklist.work)
  spec days = last_days(schedule, checklist)
  spec wait = 7 * (program.terms().approval_weeks else 0)
  claim every at, step in checklist.steps {
    if not progress.is_done(step, work) {
      match step {
        :buy(own) if own == job and work.entered.buy_by(job) is some(date) =>
          is_by(days[at], max(Int(date), Int(schedule.today)))
        :collect(own)
          if own == program and program.terms().claim_days is some(allowed) => every other: Job {
            if work.counts(program, other)
                and not progress.has_claimed(program, other)
                and progress.date_of(:buy(other)) is some(bought) {
              is_by(days[at], bought + allowed)
            }
          }
        else => true
      }
    }
  }

  claim every at, step in checklist.steps {
    every later, next in checklist.steps {
      if days[later] is some(limit) and not progress.is_done(step, work) {
        match (step, next) {
          (:get_quotes, :apply(_)) => is_by(days[at], limit)
          (:obtain(paper), :apply(own)) if own.terms().papers.has(paper) =>
            progress.date_of(step) is not none or is_by(days[at], limit - 7 * paper.weeks)
          else => if step == :apply(program) and next == :get_approval(program) {
            is_by(days[at], limit - wait)
          } else if step == :get_approval(program) and next == :buy(job) {
            progress.has_approved(program, job) or is_by(days[at], limit)
          } else if step == :buy(job) and next == :collect(program) {
            schedule.is_out_of_reach(job, program, checklist) or is_by(days[at], limit)
          } else {
            true
          }
        }
      }
    }
  }
}

spec fn is_by(last_day: Int?, limit: Int) -> Bool { last_day is some(day) and day <= limit }

// The place of the earliest last day, and the topmost if several tie.
pub fn most_urgent(days: [Int?]) -> Int? {
  claim (result is none) == every day in days { day is none }
  claim if result is some(urgent) {
    0 <= urgent < days.size and days[urgent] is some(earliest) and every at, entry in days {
      if entry is some(day) { earliest < day or (earliest == day and urgent <= at) }
    }
  }

  days.find(try days.filter_map(day => day).min())
}
