// A ticked purchase goes on counting when no checklist has its step, because no aid is left or its
// job is out of the plan. So it's listed here, where she can untick it.
import ../instructions
import ../rules/job { Job }
import ../state

pub view UnlistedPurchases() {
  live listed: List<Job> = if state.has_aid { state.home.work.jobs() } else { [] }
  live jobs = Job.all.filter(job => state.progress.is_bought(job) and not @listed.has(job))

  if not @jobs.is_empty() {
    <section class="box screen-only">
      <hgroup>
        <h3>"Already bought"</h3>
        <p>"A purchase can rule out aid. Untick any that you haven't made."</p>
      </hgroup>
      for job in @jobs {
        <label>
          <input type="checkbox" checked={true} on.change={state.untick_purchase(job)}/>
          {instructions.title(:buy(job))}
        </label>
      }
    </section>
  }
}
