import ./examples { Example }
import ./fixtures { applied }
import ./group { plus }
import ./search { best_groups }

// Her groups take the Furnace Retirement Bonus, the Gas Saver, and the instant discount.
const family = applied(Example.older_house.household())

test "if every group cancels something that she chose, she gets the one that cancels least" {
  choice = Choice { firm: [:state_heat_pump, :gas_insulation], possible: [] }
  expect choice.rank_in(best_groups(family)) == 1
}

test "a program that she can no longer get doesn't hold her to a lesser group" {
  choice = Choice { firm: [:gas_insulation], possible: [] }
  expect choice.rank_in(best_groups(family)) == 1

  var later = copy family
  later.answers.give(:oil)
  expect choice.rank_in(best_groups(later)) == 0
}

test "a group has changed if it lost a firm program, or gained one that it didn't hope for" {
  group = Group(family, [:gas_insulation, :deep_retrofit])
  expect Choice { firm: [:gas_insulation], possible: [:deep_retrofit, :renters] }.is_still(group)
  expect not Choice { firm: [:gas_insulation], possible: [] }.is_still(group)
  expect not Choice { firm: plus(group.firm, :renters), possible: [] }.is_still(group)
}
