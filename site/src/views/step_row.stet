import icons { Icon }
import ../instructions
import ../rules/catalog { Program }
import ../rules/checklist { Step }
import ../rules/job { Job }
import ../rules/locks
import ../rules/money { dollars }
import ../rules/purchase { Loss }
import ../rules/warnings
import ../state
import ../wording
import ./date_field { DateField }
import ./last_day { LastDay }
import ./program_sheet

pub view StepRow(step: Step) {
  live is_done = state.progress.is_done(step, state.home.work)
  live blockers = locks.blockers(step, state.schedule, state.plan)
  live is_locked = not @is_done and not @blockers.is_empty()
  live skipped = warnings.skipped(state.progress, step, state.plan)
  live added = state.progress.added_since(step, state.home.work)
  live bought =
    state.progress.bought_since(step, state.home.work).filter(job => not @added.has(job))

  <li class.done={@is_done}>
    <div class="row">
      <label>
        <input
          type="checkbox"
          checked={@is_done}
          disabled={@is_locked}
          on.change={state.set_done(step, checked)}
        />
        <span class="step">{instructions.title(step)}</span>
      </label>
      if is_only_possible(step) { <span class="badge warning">"Possible"</span> }
      if step is :get_approval(program) and not @is_done {
        <button
          class="ghost small end screen-only"
          aria-label="Go without {program.title()}"
          data-tip="If you're turned down, or would rather not wait"
          on.click={program_sheet.leave_out(program)}
        >
          "Go without"
        </button>
      }
    </div>
    <small class="detail">{instructions.detail(step, state.chosen, state.plan)}</small>
    if step is :get_approval(program) { <Amounts program={program}/> }
    <LastDay step={step}/>
    if @is_locked {
      <small class="locked screen-only">
        <Icon name={icons.lock}/>" Waits for {@blockers.size.with_noun("step", "steps")} above"
      </small>
    } else if not @skipped.is_empty() {
      titles = wording.listed(@skipped.map(other => "“{instructions.title(other)}”"))
      <small class="out-of-order" role="alert">
        "Done before {titles}. That aid may be lost, so ask the office."
      </small>
    }
    if step is :buy(job) { <NotCounted job={job}/> }
    if not @added.is_empty() {
      <small class="redo">
        "You did this before adding the {wording.job_names(@added)}, so it needs doing again."
      </small>
    }
    if not @bought.is_empty() {
      <small class="redo">
        "You did this before buying the {wording.job_names(@bought)}, so it needs doing again."
      </small>
    }
    if state.progress.takes_date(step) and not (step is :obtain(_) and @is_done) {
      <div class="date"><DateField dated={:step(step)}/></div>
    }
  </li>
}

view Amounts(program: Program) {
  jobs = state.progress.approved_jobs(program, state.home.work)
  amounts = jobs.filter_map(job => {
    "{dollars(try state.progress.amount_of(program, job))} for the {job.noun}"
  })

  if not amounts.is_empty() {
    <small class="approved">"Approved at {wording.listed(amounts)}."</small>
  }
  if not jobs.is_empty() {
    <button
      class="link enter-amounts screen-only"
      aria-label="Enter approved amounts for {program.title()}"
      on.click={program_sheet.open(program)}
    >
      "Enter approved amounts"
    </button>
  }
}

view NotCounted(job: Job) {
  undiscounted = programs_losing(job, :no_discount)
  early = programs_losing(job, :bought_first)

  if not undiscounted.is_empty() {
    <small class="no-discount">{wording.lost_note(:no_discount, undiscounted, job)}</small>
  }
  if not early.is_empty() {
    <small class="not-counted" role="alert">{wording.lost_note(:bought_first, early, job)}</small>
  }
  for program in state.chosen.programs() {
    day = state.home.work.late_approval(program, job) else continue
    <small class="not-counted" role="alert">{wording.too_slow_note(program, job, day)}</small>
  }
}

// The programs in her group that have lost the job in this way.
fn programs_losing(job: Job, loss: Loss) -> List<Program> {
  state.chosen.programs().filter(program => state.home.work.loss(program, job) == loss)
}

fn is_only_possible(step: Step) -> Bool {
  match step {
    :apply(program) | :get_approval(program) | :collect(program) =>
      state.chosen.possible.has(program)
    else => false
  }
}
