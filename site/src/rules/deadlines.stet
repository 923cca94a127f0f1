// The last day for each step of a checklist.
import ./catalog { Program }
import ./checklist { Checklist, Step }
import ./schedule { Schedule, approval_weeks }
import ./work { Job, Work }

// There's an entry for each of the checklist's steps, in order. A paper's is the day to order it
// by.
pub fn last_days(schedule: Schedule, checklist: Checklist) -> List<Int?> {
  claim result.size == checklist.steps.size
  claim every at in 0..result.size { is_last_day(at, result, schedule, checklist) }

  (steps, work) = (checklist.steps, checklist.work)
  var days: List<Int?> = List.filled(steps.size, none)

  // Each step comes before those that wait for it, so theirs are known by its turn.
  for at, step in reverse steps {
    if not is_open(step, schedule, work) { continue }

    var last = own_deadline(step, schedule, work)
    for later in at + 1..steps.size {
      if days[later] is some(day) and schedule.progress.is_waiting(steps[later], step, work) {
        last = min(day, last else day)
      }
    }

    days[at] = last.map(day => day - 7 * weeks_taken(step))
  }

  days
}

// A step's last day is the earliest of its own deadline and the last days of those that wait for
// it, less the weeks that it takes.
spec fn is_last_day(at: Int, days: [Int?], schedule: Schedule, checklist: Checklist) -> Bool {
  (step, work) = (checklist.steps[at], checklist.work)
  own = own_deadline(step, schedule, work)
  if not is_open(step, schedule, work) { return days[at] is none }

  due = days[at].map(day => day + 7 * weeks_taken(step))
  is_early_enough = (if own is some(limit) { due is some(day) and day <= limit })
    and every later, other in checklist.steps {
      if schedule.progress.is_waiting(other, step, work) and days[later] is some(limit) {
        due is some(day) and day <= limit
      }
    }

  is_needed = due == own or any later, other in checklist.steps {
    schedule.progress.is_waiting(other, step, work) and due == days[later]
  }

  is_early_enough and is_needed
}

// Once a paper is ordered, all that she can do is wait for it.
fn is_open(step: Step, schedule: Schedule, work: Work) -> Bool {
  is_ordered = step is :obtain(_) and schedule.progress.date_of(step) is not none
  not is_ordered and not schedule.progress.is_done(step, work)
}

fn own_deadline(step: Step, schedule: Schedule, work: Work) -> Int? {
  match step {
    :buy(job) => Int(try schedule.buy_by(job, work))
    :collect(program) =>
      (try first_purchase(program, schedule, work)) + try program.terms().claim_days
    else => none
  }
}

// The earliest dated purchase that the program is counted for.
fn first_purchase(program: Program, schedule: Schedule, work: Work) -> Int? {
  claim every job: Job {
    if work.counts(program, job) and schedule.progress.date_of(:buy(job)) is some(day) {
      result is some(first) and first <= day
    }
  }

  claim if result is some(first) {
    any job: Job {
      work.counts(program, job)
        and schedule.progress.date_of(:buy(job)) is some(day)
        and day == first
    }
  }

  counted = Job.all.filter(job => work.counts(program, job))
  Int(try counted.filter_map(job => schedule.progress.date_of(:buy(job))).min())
}

fn weeks_taken(step: Step) -> Int {
  match step {
    :obtain(paper) => paper.weeks
    :apply(program) => approval_weeks(program)
    else => 0
  }
}

// The place of the earliest last day, and the topmost if several tie.
pub fn most_urgent(days: [Int?]) -> Int? {
  claim (result is none) == every day in days { day is none }
  claim if result is some(urgent) {
    0 <= urgent < days.size and days[urgent] is some(earliest) and every at, entry in days {
      if entry is some(day) { earliest < day or (earliest == day and urgent <= at) }
    }
  }

  days.find(try days.filter_map(day => day).min())
}
