// One program's full terms, in a sheet that its name opens from any screen.
import icons { Icon }
import widgets/dialog
import widgets/toasts
import ../rules/answers { Question }
import ../rules/catalog { Program }
import ../rules/household { allows, asks }
import ../rules/money { dollars }
import ../state
import ../wording
import ./money_field { MoneyField }

var opened: Program? = none

pub fn open(program: Program) { @opened = program }

pub view ProgramLink(program: Program) {
  <button class="plain program" on.click={open(program)}>{program.title()}</button>
}

pub view ProgramSheet() {
  program = @opened else return

  <dialog.Sheet side={:right} aria-label={program.title()} on.close={@opened = none}>
    <div class="terms">
      <div class="heading">
        <hgroup>
          <p class="eyebrow">{program.terms().office.label}</p><h2>{program.title()}</h2>
        </hgroup>
        <button class="ghost icon" aria-label="Close" on.click={@opened = none}>
          <Icon name={icons.x}/>
        </button>
      </div>
      <Terms program={program}/>
      if state.home.left_out.has(program) {
        <button
          on.click={
            state.bring_back(program)
            @opened = none
          }
        >
          "Bring it back"
        </button>
      } else {
        <button on.click={leave_out(program)}>"Leave it out of my groups"</button>
      }
    </div>
  </dialog.Sheet>
}

pub action leave_out(program: Program) {
  overlap if running

  @opened = none
  state.leave_out(program)
  if await toasts.show_with_button("{program.title()} is left out.", "Undo") {
    state.bring_back(program)
  }
}

view Terms(program: Program) {
  terms = program.terms()

  <Term name="What it pays">"{wording.offer(program)}, for {wording.job_names(terms.jobs)}."</Term>
  <ApprovedAmounts program={program}/>
  <Term name="Who qualifies">
    for question in Question.all if asks(program, question) {
      <Condition program={program} question={question}/>
    }
  </Term>
  if not program.rivals().is_empty() {
    <Term name="Can't be combined with">"{wording.titles(program.rivals())}."</Term>
  }
  if terms.pool is some(pool) {
    sharers = Program.all.filter(other => other != program and other.terms().pool == pool)
    <Term name="Shared cap">"{dollars(pool.cap)} in all, with {wording.titles(sharers)}."</Term>
  }
  <Term name="Before you buy">
    for paper in terms.papers { "Get a {paper.label}. " }
    if terms.approval_weeks is some(weeks) {
      "Apply, and allow {wording.weeks(weeks)} for approval."
    } else {
      "No approval is needed."
    }
    if state.home.is_ruled_out_as_slow(program) {
      <p class="way-back">
        "Applied in time? Clear your “Buy by” date, record the application, and then put the date back."
      </p>
    }
  </Term>
  <Term name="When it pays">
    "{terms.payout.label}."
    if terms.claim_days is some(days) { " Claim within {days} days of buying." }
  </Term>
}

view ApprovedAmounts(program: Program) {
  jobs = state.progress.approved_jobs(program, state.home.work)

  if jobs.is_empty() { return }

  <Term name="Approved amount">
    "Optional. If your letter gives a sum, we'll use it in place of our estimate. Caps and the job's cost still limit it."
    for job in jobs {
      <label><span>{job.label}</span><MoneyField sum={:approved(program, job)}/></label>
    }
  </Term>
}

view Term(name: Str, children: view()) {
  <section><h3>{name}</h3><div class="term">children()</div></section>
}

view Condition(program: Program, question: Question) {
  wanted =
    question.choices().filter(answer => allows(program, answer)).map(answer => "{answer.label}")

  <div class="condition">
    <span>"{question.topic}: {wording.listed(wanted, conjunction: "or")} "</span>
    if state.home.answers.to(question) is none {
      <span class="badge warning">"Unanswered"</span>
    } else if state.home.misses(program, question) {
      <span class="badge danger">"Not met"</span>
    } else {
      <span class="badge success">"Met"</span>
    }
  </div>
}
