// Shows that a group's "Total if you qualify" and the "up to" figure can be reached, by finding the
// answers that reach them, and that no answers beat the second. Only proofs and tests use this.
import ./answers { Answer, Question }
import ./catalog { Program }
import ./group { Group, are_compatible, have_answers_in_common }
import ./household { Household, allows }
import ./ledger { total_aid_is_settled }
import ./most_aid { most_aid, eligible_or_possible }
import ./search { among, best_groups }

// Whether all that has changed is that open questions have been answered.
spec fn has_only_answered(before: Household, later: Household) -> Bool {
  identical(later.work, before.work)
    and identical(later.left_out, before.left_out)
    and every question: Question {
      if before.answers.to(question) is some(given) { later.answers.to(question) == given }
    }
}

// The group's household, once its open questions are answered in favor of the possible programs.
pub fn best_case(group: Group) -> Household {
  claim has_only_answered(group.household, result)
  claim every program in group.programs() { result.status(program) == :eligible }

  later = answered_for(group.household, group.possible)
  prove every program in group.firm { later.status(program) == :eligible }
  later
}

fn answered_for(before: Household, programs: [Program]) -> Household {
  proved require have_answers_in_common(programs)
  proved require every program in programs { before.status(program) is :eligible | :possible }
  claim has_only_answered(before, result)
  claim every program in programs { result.status(program) == :eligible }

  var household = before
  for at, question in Question.all {
    invariant identical(household.work, before.work)
      and identical(household.left_out, before.left_out)
    invariant every other: Question {
      if before.answers.to(other) is some(given) {
        household.answers.to(other) == given
      } else if household.answers.to(other) is some(answer) {
        every program in programs { allows(program, answer) }
      } else {
        Int(other) >= at
      }
    }

    if household.answers.to(question) is none {
      household.answers.give(answer_for_all(question, programs))
    }
  }

  household
}

fn answer_for_all(question: Question, programs: [Program]) -> Answer {
  proved require have_answers_in_common(programs)
  claim result.question == question and every program in programs { allows(program, result) }
  claim never panics

  question.choices().first_where(answer => programs.all(program => allows(program, answer)))
    else panic("the programs have no answer in common")
}

// The harm to avoid is that she qualifies for all that she hoped for, and is then offered less.
pub proof fn the_hoped_total_comes_true(group: Group, later: Household) {
  require identical(later.work, group.household.work)
  require every program in group.programs() { later.status(program) == :eligible }

  claim later.aid_from(group.programs()) == group.hoped_total()
  claim best_groups(later)[0].firm_total() >= group.hoped_total()

  prove are_compatible(group.programs())

  filter_twice(Program.all, program => later.status(program) == :eligible, group.programs())
  filter_same(
    Program.all,
    program => group.programs().has(program),
    program => group.firm.has(program) or group.possible.has(program),
  )
  prove among(later.programs(:eligible), group.programs()) == group.programs()
}

// The harm to avoid is that she's tempted by a figure that no answers would give her.
pub proof fn some_answers_give_the_most(household: Household) {
  spec most = most_aid(household)
  spec later = answered_for(household, most.programs)
  spec chosen = among(later.programs(:eligible), most.programs)
  claim has_only_answered(household, later)
  claim if later.aid_from(chosen) returns _ { best_groups(later)[0].firm_total() >= most.total }

  total_aid_is_settled(household.work, chosen, most.programs)
}

// With the last, this makes the figure exact.
pub proof fn no_answers_give_more(household: Household, later: Household) {
  require has_only_answered(household, later)

  spec best = best_groups(later)[0]
  spec chosen = among(eligible_or_possible(household), best.firm)
  claim if household.aid_from(chosen) returns _ { best.firm_total() <= most_aid(household).total }

  prove are_compatible(best.firm)
  eligible_programs_agree(later, best.firm)
  prove every program in best.firm { household.status(program) is :eligible | :possible }
  prove every program in best.firm { eligible_or_possible(household).has(program) }
  prove every program in best.firm { chosen.has(program) }
  total_aid_is_settled(household.work, chosen, best.firm)
}

proof fn eligible_programs_agree(household: Household, programs: [Program]) {
  require every program in programs { household.status(program) == :eligible }

  claim have_answers_in_common(programs)

  prove every question: Question {
    answer = household.answers.to(question) else question.choices()[0]
    question.choices().has(answer) and every program in programs { allows(program, answer) }
  }
}

proof fn filter_twice(programs: [Program], is_kept: fn(Program) -> Bool, choice: [Program]) {
  require every program in choice { is_kept(program) }

  claim among(programs.filter(is_kept), choice) == among(programs, choice)
}
