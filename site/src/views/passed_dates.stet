import ../rules/job { Job }
import ../state
import ../wording

// Your home says this beside the date itself.
pub view PassedDates() {
  for job in Job.all {
    day = state.schedule.passed_date(job, state.entered.work) else continue
    <p class="passed" role="status">{wording.date_passed(job, day)}</p>
  }
}
