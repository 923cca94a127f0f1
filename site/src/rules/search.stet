// Finds the best few groups for a household.
import ./catalog { Program }
import ./group { Group, adds_aid, are_compatible, can_join, plus }
import ./household { Household }
import ./ledger { aid_in }

const max_groups = 3

data Candidate { programs: List<Program>, total: Int }

// The groups are in order of their firm totals. Each clashes with every one before it, since the
// runners-up would otherwise just be the best group without one of its smallest rebates.
pub fn best_groups(household: Household) -> List<Group> {
  claim every group in result { identical(group.household, household) }
  claim 1 <= result.size <= max_groups

  // No choice of eligible programs that she could claim together pays more than the first group.
  claim every choice: List<Program> {
    if are_compatible(choice)
        and household.aid_from(among(household.programs(:eligible), choice)) returns total {
      total <= result[0].firm_total()
    }
  }

  claim are_ranked_alternatives(result)

  // Every household gets an answer. The only recursion goes one level deep for each program.
  claim terminates
  claim never panics except ["deep recursion"]

  candidates = ranked_candidates(household)
  var groups: List<Group> = [Group(household, candidates[0].programs)]
  for at, candidate in candidates[1..] {
    invariant every better in groups { candidates[at].total <= aid_in(better.firm_aid.payments) }

    if groups.size == max_groups { break }
    is_new = groups.all(better => clash(better.firm, candidate.programs))
    if is_new and is_worthwhile(household, candidate.programs) {
      group = Group(household, candidate.programs)
      prove aid_in(group.firm_aid.payments) == candidate.total
      groups.push(group)
    }
  }

  groups
}

// Each runner-up pays no more than those before it, and can't be claimed along with any of them.
pub spec fn are_ranked_alternatives(groups: [Group]) -> Bool {
  every rank, group in groups {
    every higher in 0..rank {
      aid_in(group.firm_aid.payments) <= aid_in(groups[higher].firm_aid.payments)
        and any one in groups[higher].firm {
          any other in group.firm { one.excludes(other) }
        }
    }
  }
}

// Those of the programs that are in her choice.
pub spec fn among(programs: [Program], choice: [Program]) -> [Program] {
  programs.filter(program => choice.has(program))
}

// Of two that pay the same, the one with less paperwork comes first.
fn ranked_candidates(household: Household) -> List<Candidate> {
  claim every candidate in result {
    are_compatible(candidate.programs)
      and every program in candidate.programs { household.status(program) == :eligible }
  }

  claim every candidate in result { candidate.total == household.aid_from(candidate.programs) }
  claim every rank, candidate in result {
    every higher in 0..rank { candidate.total <= result[higher].total }
  }

  claim every choice: List<Program> {
    if are_compatible(choice) {
      any candidate in result {
        candidate.programs == among(household.programs(:eligible), choice)
      }
    }
  }

  sets = compatible_sets(household.programs(:eligible), (_, _) => true)
  candidates =
    sets.map(programs => Candidate { programs: copy programs, total: household.aid_from(programs) })
  candidates.sorted_by(candidate => (-candidate.total, candidate.programs.size))
}

// Every set is tried, and not just the largest ones, because one more program can use up a shared
// cap and so lower the total. `is_worth_trying` lets the caller skip all those with some pair.
pub fn compatible_sets(
  programs: [Program],
  is_worth_trying: fn(Program, Program) -> Bool,
) -> List<List<Program>> {
  claim every set in result {
    are_compatible(set) and every member in set { programs.has(member) }
  }

  claim every choice: List<Program> {
    has_worthy_pairs = every one in choice {
      every other in choice { is_worth_trying(one, other) }
    }

    if are_compatible(choice) and has_worthy_pairs {
      any set in result { set == among(programs, choice) }
    }
  }

  last = programs.last() else return [[]]
  earlier = programs[..programs.size - 1]
  barred = earlier.filter(other => not is_worth_trying(other, last))
  without = compatible_sets(earlier, is_worth_trying)
  with_last = without
    .filter(set => can_join(last, set) and barred.all(other => not set.has(other)))
    .map(set => plus(set, last))
  without + with_last
}

fn clash(ones: [Program], others: [Program]) -> Bool {
  ones.any(one => others.any(other => one.excludes(other)))
}

// Whether each member adds to the total, and no program that would add to it is missing.
fn is_worthwhile(household: Household, members: [Program]) -> Bool {
  household.programs(:eligible).all(program => {
    others = members.filter(member => member != program)
    members.has(program) == (can_join(program, others) and adds_aid(household, others, program))
  })
}
