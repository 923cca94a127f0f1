import json
import random
import ./checklist { Checklist }
import ./examples { Example }
import ./fixtures { applied, january_11 }
import ./locks
import ./model { Diary, History }
import ./most_aid { most_aid }
import ./search { best_groups }

const today = january_11

test "the same day is in time, and the day before isn't" {
  var family = Example.older_house.household()
  schedule = Schedule { progress: Progress(), today }
  for (days, expected) in [(56, none), (55, some(today + 56))] {
    family.work.set_buy_by(:heat_pump, today + days)
    work = schedule.household(family).work
    expect work.late_approval(:deep_retrofit, :heat_pump) == expected
    expect work.counts(:deep_retrofit, :attic)
  }
}

test "papers and approvals are obtained side by side" {
  schedule = Schedule { progress: Progress(), today }
  expect schedule.approval_day(:coop_heat, :heat_pump) is none
  expect schedule.approval_day(:weatherization, :attic) == today + 7 * 10
  expect schedule.approval_day(:clean_heat, :heat_pump) == today + 7 * 6
}

test "an application counts only for the jobs that it covered, and an undated one is due today" {
  progress = json.decode<Progress>(`{"ticks":[[{"apply":"state_insulation"},["attic"]]]}`)
  schedule = Schedule { progress, today }
  expect schedule.approval_day(:state_insulation, :attic) == today
  expect schedule.approval_day(:state_insulation, :walls) == today + 35
}

// She does some of the paperwork for some of her jobs over the last weeks, and has dates for most.
pub fn random_schedule(seed: u32) -> (EnteredHousehold, Schedule, Diary) {
  var dice = random.stream(seed, 3), household = model.random_household(seed)
  var progress = Progress(), diary = Diary { today }
  for job in Job.all {
    if dice.below(3) == 0 { continue }
    diary.buy_by[job] = today + 7 * (dice.below(12) - 2) + dice.below(2)
    household.work.set_buy_by(job, Day(diary.buy_by[job]))
  }

  for paper in Paper.all {
    if dice.below(2) == 0 { continue }
    diary.ordered[paper] = today - dice.below(20)
    _ = progress.set_date(:obtain(paper), Day(diary.ordered[paper]), today)
  }

  var earlier = applied(household).work
  earlier.entered.set_planned(Job.all[dice.below(Job.all.size)], false)
  checklist = Checklist(earlier, dice.sample(Program.all, 6))
  for step in checklist.steps {
    day = Day(today - dice.below(40))
    if dice.below(if step is :get_approval(_) | :buy(_) | :collect(_) { 2 } else { 5 }) == 0 {
      continue
    }

    locks.tick(edit progress, step, checklist, day)
    if progress.is_done(step, earlier) { diary.note_tick(step, earlier, day) }
  }

  (household, Schedule { progress, today }, diary)
}

test "whatever her dates, the expected days, the groups and the most are the model's" (seed: u32) {
  set_time_limit(5m)
  (entered, schedule, diary) = random_schedule(seed)
  for program in Program.all {
    for job in Job.all {
      expect schedule.approval_day(program, job) == diary.approval_day(program, job)
    }
  }

  history = History { unpaid: diary.unpaid() }
  household = schedule.household(entered)
  groups = best_groups(household)
  expect groups.map(group => copy group.firm) == model.groups(entered, history)
  expect most_aid(household).total == model.most(entered, history)
  for group in groups {
    expect group.firm_total() == model.total(entered.work, group.firm, history)
    expect group.hoped_total() == model.total(entered.work, group.programs(), history)
    for job in entered.work.jobs() {
      counted = group.programs()
        .filter(program => program.covers(job) and not history.unpaid.has((program, job)))
      expect schedule.earliest_purchase(job, group.checklist())
        == counted.filter_map(program => diary.approval_day(program, job)).max()
    }
  }
}
