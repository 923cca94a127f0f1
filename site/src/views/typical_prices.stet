import ../state
import ../wording

// Goes near totals, to say which of the prices behind them aren't her own.
pub view TypicalPrices() {
  jobs = state.entered.work.unquoted_jobs()

  if jobs.is_empty() { return }

  have = if jobs.size == 1 { "has a typical price" } else { "have typical prices" }

  <p class="typical muted">
    "The {wording.job_names(jobs)} {have}, so your quotes may change these figures."
  </p>
}
