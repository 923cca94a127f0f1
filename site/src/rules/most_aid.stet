// The most that she could get, over all the answers that she could give to her open questions.
import ./catalog { Program }
import ./group { are_compatible, could_all_qualify, have_answers_in_common }
import ./household { Household }
import ./ledger { is_total_aid }
import ./search { among, compatible_sets }

pub data MostAid { programs: List<Program>, total: Int }

// There are over ten thousand ways to answer, and each has its own search. So this searches once,
// through the sets of programs that some answers would let her claim together.
pub fn most_aid(household: Household) -> MostAid {
  claim are_compatible(result.programs) and have_answers_in_common(result.programs)
  claim every program in result.programs { household.status(program) is :eligible | :possible }
  claim is_total_aid(result.total, household.work, result.programs)
  claim every choice: List<Program> {
    if are_compatible(choice)
        and have_answers_in_common(choice)
        and household.aid_from(among(eligible_or_possible(household), choice)) returns total {
      total <= result.total
    }
  }

  var most = MostAid { programs: [], total: household.aid_from([]) }
  sets = compatible_sets(eligible_or_possible(household), (one, other) => could_all_qualify([
    one,
    other,
  ]))
  for at, programs in sets {
    invariant have_answers_in_common(most.programs)
    invariant every earlier in sets[..at] {
      if have_answers_in_common(earlier) and household.aid_from(earlier) returns total {
        total <= most.total
      }
    }

    total = household.aid_from(programs)
    if total > most.total and could_all_qualify(programs) { most = MostAid { programs, total } }
  }

  // Skipping the pairs that no answers allow has skipped no set that some answers do.
  prove every choice: List<Program> {
    if are_compatible(choice) and have_answers_in_common(choice) {
      every one in choice {
        every other in choice { could_all_qualify([one, other]) }
      }
    }
  }

  prove every choice: List<Program> {
    if have_answers_in_common(choice) {
      have_answers_in_common(among(eligible_or_possible(household), choice))
    }
  }

  prove every choice: List<Program> {
    if are_compatible(choice) and have_answers_in_common(choice) {
      any set in sets { set == among(eligible_or_possible(household), choice) }
    }
  }

  most
}

pub fn eligible_or_possible(household: Household) -> List<Program> {
  claim every program: Program {
    result.has(program) == (household.status(program) is :eligible | :possible)
  }

  Program.all.filter(program => household.status(program) is :eligible | :possible)
}
