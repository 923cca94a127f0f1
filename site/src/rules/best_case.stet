// Shows that a group's "Total if you qualify" can be reached, by finding the answers that reach it.
// Only proofs and tests use this.
import ./answers { Answer, Question }
import ./catalog { Program }
import ./group { Group, are_compatible, have_answers_in_common }
import ./household { Household, allows }
import ./search { among, best_groups }

// The group's household, once its open questions are answered in favor of the possible programs.
pub fn best_case(group: Group) -> Household {
  spec before = group.household
  claim identical(result.work, before.work) and identical(result.left_out, before.left_out)
  claim every question: Question {
    if before.answers.to(question) is some(given) { result.answers.to(question) == given }
  }

  claim every program in group.programs() { result.status(program) == :eligible }

  var household = group.household
  for at, question in Question.all {
    invariant identical(household.work, before.work)
      and identical(household.left_out, before.left_out)
    invariant every other: Question {
      if before.answers.to(other) is some(given) {
        household.answers.to(other) == given
      } else if household.answers.to(other) is some(answer) {
        every program in group.possible { allows(program, answer) }
      } else {
        Int(other) >= at
      }
    }

    if household.answers.to(question) is none {
      household.answers.give(answer_for_all(question, group.possible))
    }
  }

  prove every program in group.firm { household.status(program) == :eligible }
  prove every program in group.possible { household.status(program) == :eligible }
  household
}

fn answer_for_all(question: Question, programs: [Program]) -> Answer {
  proved require have_answers_in_common(programs)
  claim result.question == question and every program in programs { allows(program, result) }
  claim never panics

  question.choices().first_where(answer => programs.all(program => allows(program, answer)))
    else panic("the programs have no answer in common")
}

// The harm to avoid is that she qualifies for all that she hoped for, and is then offered less.
pub proof fn the_hoped_total_comes_true(group: Group, later: Household) {
  require identical(later.work, group.household.work)
  require every program in group.programs() { later.status(program) == :eligible }

  claim later.aid_from(group.programs()) == group.hoped_total()
  claim best_groups(later)[0].firm_total() >= group.hoped_total()

  prove are_compatible(group.programs())

  filter_twice(Program.all, program => later.status(program) == :eligible, group.programs())
  filter_same(
    Program.all,
    program => group.programs().has(program),
    program => group.firm.has(program) or group.possible.has(program),
  )
  prove among(later.programs(:eligible), group.programs()) == group.programs()
}

proof fn filter_twice(programs: [Program], is_kept: fn(Program) -> Bool, choice: [Program]) {
  require every program in choice { is_kept(program) }

  claim among(programs.filter(is_kept), choice) == among(programs, choice)
}
