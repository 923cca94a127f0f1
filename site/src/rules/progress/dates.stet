// When she applied, bought, or ordered a paper.
part of progress

pub fn Progress.date_of(self, step: Step) -> Day? { @dates.get(step) }

pub fn Progress.takes_date(self, step: Step) -> Bool {
  step is :obtain(_) or (step is :apply(_) | :buy(_) and @ticks.has(step))
}

// Returns false if the date is refused. Only a paper's can be cleared.
pub fn Progress.set_date(edit self, step: Step, day: RecentDay?, today: Day) -> Bool {
  claim result == match step {
    :obtain(_) => not (day is some(ordered) and ordered > today)
    :apply(_) | :buy(_) => @ticks.has(step) and day is some(done) and done <= today
    else => false
  }

  claim every other: Step {
    @date_of(other) == if result and other == step { day } else { (old self).date_of(other) }
  }

  // No date changes what's ticked, or what a purchase had.
  claim identical(self, Progress { ..old self, dates: @dates })

  if not @takes_date(step) { return false }
  match day {
    some(given) if given <= today => @dates[step] = given
    none if step is :obtain(_) => _ = @dates.swap_remove(step)
    else => return false
  }

  true
}

// One that a new job has reopened takes today's date for all of its jobs.
fn Progress.tick_application(edit self, program: Program, work: Work, today: Day) {
  if not @is_done(:apply(program), work) { @dates[:apply(program)] = today }
  @ticks[:apply(program)] = work.jobs()
}

// An application or a purchase records today, unless it's done already.
pub proof fn a_tick_dates_just_its_own_step(
  before: Progress,
  step: Step,
  checklist: Checklist,
  today: Day,
) {
  spec after = before.with_tick(step, checklist, today)
  spec is_dated = step is :apply(_) | :buy(_) and not before.is_done(step, checklist.work)
  claim every other: Step {
    after.date_of(other)
      == if is_dated and other == step { some(today) } else { before.date_of(other) }
  }
}
