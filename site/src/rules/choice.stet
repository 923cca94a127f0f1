// Follows the group that she chose, as her answers and prices rank the groups afresh.
import ./catalog { Program }
import ./group { Group, can_join }
import ./search { are_ranked_alternatives }

// A group's programs, as they were when she chose it.
pub data Choice { firm: List<Program>, possible: List<Program> }

// The group that cancels the fewest of her programs, and the best of those if several tie.
pub fn Choice.rank_in(self, groups: [Group]) -> Int {
  require not groups.is_empty()
  claim 0 <= result < groups.size

  // The harm to avoid is that she's moved, needlessly, to a group that cancels what she chose.
  claim every group in groups {
    if @is_spared_by(group) { @is_spared_by(groups[result]) }
  }

  claim every better in groups[..result] { not @is_spared_by(better) }

  var closest = 0
  for rank, group in groups {
    if @canceled_by(group) < @canceled_by(groups[closest]) { closest = rank }
  }

  closest
}

fn Choice.canceled_by(self, group: Group) -> Int {
  claim result >= 0 and (result == 0) == @is_spared_by(group)

  (@firm + @possible).count(chosen => {
    group.household.status(chosen) == :eligible and not can_join(chosen, group.firm)
  })
}

// A group is still the one that she chose if all that it has gained is what it hoped for.
pub fn Choice.is_still(self, group: Group) -> Bool {
  @firm.all(program => group.firm.has(program))
    and group.firm.all(program => @firm.has(program) or @possible.has(program))
}

// Whether the group's firm programs exclude nothing that she chose and is eligible for.
spec fn Choice.is_spared_by(self, group: Group) -> Bool {
  every chosen in @firm + @possible {
    if group.household.status(chosen) == :eligible {
      every member in group.firm { not member.excludes(chosen) }
    }
  }
}

// While a group with the firm programs that she chose is on offer, that's the one that she gets.
pub proof fn she_gets_the_group_that_she_chose(earlier: Group, groups: [Group], rank: Int) {
  require are_ranked_alternatives(groups)
  require 0 <= rank < groups.size and groups[rank].firm == earlier.firm
  require every group in groups { identical(group.household, groups[rank].household) }

  claim Choice { firm: earlier.firm, possible: earlier.possible }.rank_in(groups) == rank
}
