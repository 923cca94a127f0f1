import ./model
import ./schedule { random_schedule }
import ./search { best_groups }

expect most_urgent([none, 9, 4, none, 4]) == 2
expect most_urgent([none]) is none

test "whatever her dates, each last day is the model's" (seed: u32) {
  (entered, schedule, diary) = random_schedule(seed)
  for group in best_groups(schedule.household(entered)) {
    checklist = group.checklist()
    left = checklist.steps.filter(step => not schedule.progress.is_done(step, checklist.work))
    counted = model.counted(entered.work, group.programs(), diary.unpaid())
    expect last_days(schedule, checklist)
      == checklist.steps.map(step => diary.last_day(step, left, entered.work.jobs(), counted))
  }
}
