// Puts the rules into sentences. They're built from the catalog, so they follow any change to it.
import ./rules/answers { Question }
import ./rules/catalog { Program }
import ./rules/days { day_name }
import ./rules/household { Household }
import ./rules/job { Job }
import ./rules/ledger { Payment }
import ./rules/money { dollars }
import ./rules/purchase { Loss }
import ./rules/work { Work }

part wording/unpaid_aid

pub fn listed(items: [Text], conjunction: Str = "and") -> Text {
  if items.size < 2 { return items.join("") }
  "{items[..items.size - 1].join(", ")} {conjunction} {items[items.size - 1]}"
}

pub fn titles(programs: [Program]) -> Text { listed(programs.map(program => program.title())) }
pub fn group_name(rank: Int) -> Text { "Group {rank + 1}" }
pub fn weeks(count: Int) -> Text { count.with_noun("week", "weeks") }

pub fn job_names(jobs: [Job]) -> Text { listed(jobs.map(job => "{job.noun}")) }

pub fn offer(program: Program) -> Text {
  terms = program.terms()
  match terms.formula {
    :flat(amount) if terms.jobs.size == 1 => dollars(amount)
    :flat(amount) => "{dollars(amount)} a job, up to {dollars(terms.cap)}"
    :of_price(percent) => "{percent}% of the price, up to {dollars(terms.cap)}"
    :after_other_aid(percent) => "{percent}% after other aid, up to {dollars(terms.cap)}"
  }
}

pub fn working(payment: Payment, work: Work) -> Text {
  terms = payment.program.terms()
  estimate = match terms.formula {
    :flat(amount) => "A flat {dollars(amount)}"
    :of_price(percent) => "{percent}% of {dollars(work.cost(payment.job))}"
    :after_other_aid(percent) => "{percent}% of the {dollars(payment.unpaid)} still unpaid"
  }

  approved = work.approved_amount(payment.program, payment.job)
  formula = if approved is some(amount) { "Approved at {dollars(amount)}" } else { estimate }

  match payment.limit {
    none => formula
    some(:lost(loss)) => not_counted(loss)
    some(:too_slow(day)) => not_counted_as_slow(day)
    some(:cost_of_job) => "{formula}, cut to what's left of the cost"
    some(:own_cap) => "{formula}, cut by its {dollars(terms.cap)} cap"
    some(:shared_cap(pool)) =>
      "{formula}, cut by the {dollars(pool.cap)} cap that {pool.label} share"
    some(:spent_cap) => {
      spent = dollars(work.spent(payment.program))
      "{formula}, cut by its {dollars(terms.cap)} cap, of which your purchases have used {spent}"
    }
    some(:invoice(discount)) =>
      "{formula}, cut to the {dollars(discount)} that came off your invoice"
  }
}

pub fn date_passed(job: Job, day: Int) -> Text {
  "Your “Buy by” date for the {job.noun}, {day_name(day)}, has passed, so it counts as today."
}

// What she most needs to know about a program's status.
pub fn reason(household: Household, program: Program) -> Text {
  match household.status(program) {
    :eligible if program.needs_approval() =>
      "Get approval before you buy" + but_too_slow(household.work, program)
    :eligible => "No approval needed"
    :possible => "Depends on {topics(household.open_questions(program))}"
      + but_too_slow(household.work, program)
    :left_out => "Open it to bring it back"
    :not_eligible => {
      missed = Question.all.filter(question => household.misses(program, question))
      if missed.is_empty() {
        ruled_out(household.work, program)
      } else {
        "Ruled out by {topics(missed)}"
      }
    }
    :other_work => "Covers {job_names(program.terms().jobs)}"
  }
}

pub fn topics(questions: [Question]) -> Text {
  listed(questions.map(question => question.topic.lower_ascii()))
}

pub fn difference(best: [Program], other: [Program]) -> Text {
  gained = other.filter(program => not best.has(program))
  lost = best.filter(program => not other.has(program))
  "Takes {titles(gained)} in place of {titles(lost)}."
}

expect titles([]) == ""

expect job_names([:attic, :sealing, :panel])
  == "attic insulation, draft sealing and electrical panel"

expect offer(:state_wiring) == "$800"
expect offer(:renters) == "$600 a job, up to $1,200"
expect offer(:state_heat_pump) == "25% of the price, up to $3,000"
expect offer(:town_top_up) == "10% after other aid, up to $1,000"
