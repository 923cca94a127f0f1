// Narrows the catalog to the programs that one household can claim, or may be able to.
import ./answers { Answer, Answers, Question }
import ./catalog { Program }
import ./job { Job }
import ./ledger { Ledger, is_total_aid }
import ./work { Work }

// Her household as it stands, with her ticks and dates applied. `Schedule.household` makes this
// from an `EnteredHousehold`.
pub data Household { answers: Answers, work: Work, left_out: Set<Program> }

pub table Status | label: Str {
  eligible       | "Eligible"
  possible       | "Possible"
  left_out       | "Left out by you"
  not_eligible   | "Not eligible"
  other_work     | "For other work"
}

pub fn asks(program: Program, question: Question) -> Bool {
  program.terms().accepts.any(answer => answer.question == question)
}

// Any answer will do for a question that the program doesn't ask.
pub fn allows(program: Program, answer: Answer) -> Bool {
  program.terms().accepts.has(answer) or not asks(program, answer.question)
}

pub fn Household.status(self, program: Program) -> Status {
  spec accepts = program.terms().accepts
  spec is_answered = every wanted in accepts { @answers.to(wanted.question) is not none }
  spec fits = every wanted in accepts {
    if @answers.to(wanted.question) is some(given) { accepts.has(given) }
  }

  spec has_job = any job in program.terms().jobs {
    @work.has(job) and not @work.has_lost(program, job) and not @work.is_too_slow(program, job)
  }

  spec is_wanted = has_job and not @left_out.has(program)
  claim (result == :eligible) == (is_wanted and fits and is_answered)
  claim (result == :possible) == (is_wanted and fits and not is_answered)

  terms = program.terms()
  if not terms.jobs.any(job => @work.has(job)) { return :other_work }
  if terms.accepts.any(wanted => @misses(program, wanted.question)) { return :not_eligible }
  if not terms.jobs.any(job => @work.counts(program, job)) { return :not_eligible }
  if @left_out.has(program) { return :left_out }
  if terms.accepts.any(wanted => @answers.to(wanted.question) is none) { return :possible }
  :eligible
}

// Whether her answer to this question rules the program out.
pub fn Household.misses(self, program: Program, question: Question) -> Bool {
  @answers.to(question) is some(answer) and not allows(program, answer)
}

// Whether it's ruled out as too slow, and not by any of her answers.
pub fn Household.is_ruled_out_as_slow(self, program: Program) -> Bool {
  @status(program) == :not_eligible
    and not Question.all.any(question => @misses(program, question))
    and @work.jobs().any(job => @work.is_too_slow(program, job))
}

// The same household, as if she had no "Buy by" dates to keep.
pub fn Household.unhurried(self) -> Household {
  claim identical(result, Household {
    ..self,
    work: Work { ..@work, too_slow: result.work.too_slow },
  })

  claim every job: Job {
    every program: Program { not result.work.is_too_slow(program, job) }
  }

  Household { ..self, work: Work { ..@work, too_slow: Map() } }
}

pub fn Household.open_questions(self, program: Program) -> List<Question> {
  Question.all.filter(question => asks(program, question) and @answers.to(question) is none)
}

pub fn Household.programs(self, status: Status) -> List<Program> {
  claim every program: Program { result.has(program) == (@status(program) == status) }

  Program.all.filter(program => @status(program) == status)
}

// The possible programs that an answer to this question would help to settle.
pub fn Household.waiting_on(self, question: Question) -> List<Program> {
  @programs(:possible).filter(program => @open_questions(program).has(question))
}

// What these programs would pay toward her work, supposing that she could have them all.
pub fn Household.aid_from(self, programs: [Program]) -> Int {
  claim is_total_aid(result, @work, programs)
  claim 0 <= result <= @work.total_cost()

  Ledger(@work, programs).total()
}

// The questions that still matter, starting with the one that has the most aid waiting on it.
pub fn Household.questions_by_stake(self) -> List<Question> {
  open = Question.all.filter(question => not @waiting_on(question).is_empty())
  open.sorted_by(question => -@waiting_on(question).sum(program => @aid_from([program])))
}
