// Every sentence that says why a program pays nothing for a job: it's lost, or the program is too
// slow.
part of wording

// These two are for the arithmetic. An amount's field has the first as well.
pub fn not_counted(loss: Loss) -> Text { "Not counted, because {because(loss)}" }

fn not_counted_as_slow(day: Int) -> Text { "Not counted, because it's too slow: {expected(day)}" }

// These two are for a purchase's step.
pub fn lost_note(loss: Loss, programs: [Program], job: Job) -> Text {
  match loss {
    :bought_first =>
      "Aid from {titles(programs)} isn't counted for the {job.noun}, since it was bought first."
    :no_discount =>
      "Your invoice had no discount from {titles(programs)}, so none is counted for the {job.noun}."
  }
}

pub fn too_slow_note(program: Program, job: Job, day: Int) -> Text {
  "Aid from {program.title()} isn't counted for the {job.noun}, since it's too slow: {expected(day)}."
}

// These two are for Programs. This one is for a program that's counted for none of her jobs.
fn ruled_out(work: Work, program: Program) -> Text {
  match (too_slow_for(work, program), work.main_loss(program)) {
    (some(jobs), some(loss)) => "Ruled out as too slow {jobs}. {the_rest(loss)}"
    (some(jobs), none) => "Ruled out as too slow {jobs}"
    (none, some(loss)) => "Ruled out because {because(loss)}"
    (none, none) => panic("a program that isn't counted has lost a job, or is too slow for one")
  }
}

fn but_too_slow(work: Work, program: Program) -> Text {
  if too_slow_for(work, program) is some(jobs) { ". Too slow {jobs}" } else { "" }
}

// A job that was added after she applied has a later day than the others.
fn too_slow_for(work: Work, program: Program) -> Text? {
  var jobs_by_day = Map<Int, List<Job>>()
  for job in work.jobs() {
    if work.late_approval(program, job) is some(day) {
      jobs_by_day.get_or_insert(day, []).push(job)
    }
  }

  if jobs_by_day.is_empty() { return none }
  listed(jobs_by_day.map((day, jobs) => "for the {job_names(jobs)} ({expected(day)})"))
}

table because(loss: Loss) -> Str {
  :bought_first => "the work was bought first"
  :no_discount  => "your invoice had no discount from it"
}

table the_rest(loss: Loss) -> Str {
  :bought_first => "The rest was bought first"
  :no_discount  => "The rest had no discount on your invoice"
}

fn expected(day: Int) -> Text { "approval is expected on {day_name(day)}" }
