// These catch a slip in the catalog when a program is added or changed.

test "no program excludes itself, and exclusions go both ways" {
  expect Program.all.all(program => not program.excludes(program))
  expect Program.state_heat_pump.rivals() == [:clean_heat, :deep_retrofit]
  expect Program.furnace_retirement.rivals() == [:gas_insulation]
  expect Program.gas_insulation.rivals() == [:weatherization, :furnace_retirement]
}

test "every program has a title of its own" {
  expect Set.of(Program.all.map(program => program.title())).size == Program.all.size
}

test "checks, and only checks, have a deadline" (program: Program) {
  expect (program.terms().claim_days is not none) == (program.terms().payout == :check)
}

test "only a program with an application asks for papers" (program: Program) {
  expect program.terms().papers.is_empty() or program.needs_approval()
}

test "a program that counts other aid pays after it, and can be claimed after it" {
  for later in Program.all {
    for earlier in Program.all[..Int(later)] {
      expect later.counts_other_aid() or not earlier.counts_other_aid()
      expect Int(earlier.terms().payout) <= Int(later.terms().payout)
      if later.counts_other_aid() and later.terms().claim_days is some(days) {
        expect (earlier.terms().claim_days else 0) < days
      }
    }
  }
}
