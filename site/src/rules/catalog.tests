// These catch a slip in the catalog when a program is added or changed. The claims and the model
// take the catalog as given, so the tables at the end state each of its facts a second time. Don't
// generate them from it.
import ./answers { Answer, Question }
import ./terms { Formula, Office, Paper, Payout, Pool }

test "no program excludes itself, and exclusions go both ways" {
  expect Program.all.all(program => not program.excludes(program))
  expect Program.state_heat_pump.rivals() == [:clean_heat, :deep_retrofit]
  expect Program.furnace_retirement.rivals() == [:gas_insulation]
  expect Program.gas_insulation.rivals() == [:weatherization, :furnace_retirement]
}

test "every program has a title of its own" {
  expect Set.of(Program.all.map(program => program.title())).size == Program.all.size
}

test "checks, and only checks, have a deadline" (program: Program) {
  expect (program.terms().claim_days is not none) == (program.terms().payout == :check)
}

test "only a program with an application asks for papers" (program: Program) {
  expect program.terms().papers.is_empty() or program.needs_approval()
}

test "a program that counts other aid pays after it, and can be claimed after it" {
  for later in Program.all {
    for earlier in Program.all[..Int(later)] {
      expect later.counts_other_aid() or not earlier.counts_other_aid()
      expect Int(earlier.terms().payout) <= Int(later.terms().payout)
      if later.counts_other_aid() and later.terms().claim_days is some(days) {
        expect (earlier.terms().claim_days else 0) < days
      }
    }
  }
}

test "a program asks for proof of income exactly when income matters to it" {
  terms = each(Program.all).terms()
  expect terms.papers.has(:income_letter) == terms.accepts.any(answer => answer.question == :income)
}

test "no program lists a job twice, which would pay for it twice" {
  jobs = each(Program.all).terms().jobs
  expect 0 < jobs.size == Set.of(jobs).size
}

test "each question that a program asks has an answer that rules it out" {
  accepts = each(Program.all).terms().accepts
  expect Question.all.all(question => question.choices().any(answer => not accepts.has(answer)))
}

test "each program excludes just its stated rivals" {
  program = each(Program.all)
  expect program.rivals() == stated_rivals(program)
}

test "each program is for just its stated households" {
  program = each(Program.all)
  accepts = program.terms().accepts
  conditions = Question.all
    .map(question => question.choices().filter(answer => accepts.has(answer)))
    .filter(choices => not choices.is_empty())
  expect conditions == stated_conditions(program)
}

test "each program pays for just its stated jobs, in their stated order" {
  program = each(Program.all)
  expect program.terms().jobs == stated_jobs(program)
  expect Job.all.filter(job => program.covers(job)) == stated_jobs(program)
}

test "each program pays its stated amount" {
  program = each(Program.all)
  terms = program.terms()
  expect (terms.formula, Int(terms.cap), terms.pool, terms.payout) == stated_offer(program)
  expect program.counts_other_aid() == (stated_offer(program).0 is :after_other_aid(_))
}

test "each program has its stated paperwork" {
  program = each(Program.all)
  terms = program.terms()
  expect (terms.office, terms.papers, terms.approval_weeks, terms.claim_days)
    == stated_paperwork(program)
  expect program.needs_approval() == (stated_paperwork(program).2 is not none)
}

test "programs pay in their stated order" {
  expect Program.all.map(program => program.title()) == [
    "Weatherization Grant",
    "Clean Heat Assist",
    "Brightwater Instant Discount",
    "State Heat Pump Rebate",
    "State Insulation Rebate",
    "State Wiring Rebate",
    "Brightwater Cold-Climate Rebate",
    "Brightwater Hot Water Rebate",
    "Co-op Heat Pump Rebate",
    "Co-op Snug Home Rebate",
    "Gas Saver Rebate",
    "Furnace Retirement Bonus",
    "Renters' Comfort Voucher",
    "Mobile Home Heating Grant",
    "Older Home Retrofit Grant",
    "Millbrook Top-Up",
    "Warm Seniors Fund",
    "Heat Pump Tax Credit",
    "Insulation Tax Credit",
  ]
}

test "the shared caps and the waits for papers are as stated" {
  expect (Pool.state.cap, Pool.brightwater.cap, Pool.tax.cap) == (4_000, 2_000, 2_600)
  expect (Paper.assessment.weeks, Paper.income_letter.weeks) == (2, 1)
}

test "the answers that programs accept mean what's stated" {
  expect Question.all.map(
    question => question.choices().map(answer => "{answer.name}: {answer.label}").join("; ")
  )
    == [
      "owner: Own; renter: Rent",
      "house: House; apartment: Apartment; mobile_home: Mobile home",
      "before_1980: Before 1980; from_1980: 1980 to 2009; from_2010: 2010 or later",
      "in_town: In Millbrook; out_of_town: Outside Millbrook",
      "gas: Gas; oil: Oil; electricity: Electricity",
      "brightwater: Brightwater Electric; coop: Valley Co-op",
      "low_income: Under $50,000; middle_income: $50,000 to $110,000; high_income: Over $110,000",
      "under_65: Under 65; senior: 65 or older",
      "filer: File a return; non_filer: Don't file",
      "certified: Certified; uncertified: Not certified",
      "cold_climate: Cold-climate; standard: Standard",
    ]
}

test "the typical prices are as stated" {
  expect Job.all.map(job => Int(job.typical_price)) == [2_400, 5_200, 900, 14_000, 3_200, 2_800]
}

// Unlike the catalog, this gives each pair from both sides.
table stated_rivals(program: Program) -> List<Program> {
  :weatherization                                  => [:state_insulation, :coop_insulation, :gas_insulation, :deep_retrofit]
  :clean_heat                                      => [:state_heat_pump, :state_wiring, :mobile_home, :deep_retrofit]
  :brightwater_instant                             => [:brightwater_heat_pump, :brightwater_hot_water]
  :state_heat_pump or :state_wiring                => [:clean_heat, :deep_retrofit]
  :state_insulation                                => [:weatherization, :deep_retrofit]
  :brightwater_heat_pump or :brightwater_hot_water => [:brightwater_instant]
  :coop_insulation                                 => [:weatherization]
  :gas_insulation                                  => [:weatherization, :furnace_retirement]
  :furnace_retirement                              => [:gas_insulation]
  :mobile_home                                     => [:clean_heat]
  :deep_retrofit                                   => [:weatherization, :clean_heat, :state_heat_pump, :state_insulation, :state_wiring]
  :coop_heat or :renters or :town_top_up or :warm_seniors => []
  :heat_pump_credit or :insulation_credit          => []
}

// A household needs one answer from each of the inner lists.
table stated_conditions(program: Program) -> List<List<Answer>> {
  :weatherization        => [[:before_1980, :from_1980], [:low_income]]
  :clean_heat            => [[:low_income], [:certified]]
  :brightwater_instant   => [[:brightwater], [:certified]]
  :state_heat_pump       => [[:owner], [:certified]]
  :state_insulation      => [[:before_1980, :from_1980]]
  :state_wiring          => [[:owner]]
  :brightwater_heat_pump => [[:brightwater], [:cold_climate]]
  :brightwater_hot_water => [[:brightwater]]
  :coop_heat             => [[:coop]]
  :coop_insulation       => [[:house, :mobile_home], [:coop]]
  :gas_insulation        => [[:gas]]
  :furnace_retirement    => [[:owner], [:gas, :oil], [:cold_climate]]
  :renters               => [[:renter], [:in_town]]
  :mobile_home           => [[:mobile_home], [:low_income, :middle_income]]
  :deep_retrofit         => [[:owner], [:house], [:before_1980], [:certified]]
  :town_top_up           => [[:in_town], [:low_income, :middle_income]]
  :warm_seniors          => [[:low_income, :middle_income], [:senior]]
  :heat_pump_credit      => [[:filer]]
  :insulation_credit     => [[:owner], [:filer]]
}

table stated_jobs(program: Program) -> List<Job> {
  :weatherization or :state_insulation       => [:attic, :walls, :sealing]
  :gas_insulation or :insulation_credit      => [:attic, :walls, :sealing]
  :coop_insulation                           => [:attic, :walls]
  :renters                                   => [:attic, :sealing]
  :warm_seniors                              => [:attic, :walls, :sealing, :heat_pump]
  :clean_heat or :heat_pump_credit           => [:heat_pump, :water_heater, :panel]
  :brightwater_instant or :coop_heat         => [:heat_pump, :water_heater]
  :state_heat_pump or :brightwater_heat_pump => [:heat_pump]
  :furnace_retirement or :mobile_home        => [:heat_pump]
  :brightwater_hot_water                     => [:water_heater]
  :state_wiring                              => [:panel]
  :deep_retrofit or :town_top_up             => [:attic, :walls, :sealing, :heat_pump, :water_heater, :panel]
}

// The formula, the program's own cap, the cap that it shares, and when it pays.
table stated_offer(program: Program) -> (Formula, Int, Pool?, Payout) {
  :weatherization        => (:of_price(100), 6_000, none, :discount)
  :clean_heat            => (:of_price(70), 9_000, none, :discount)
  :brightwater_instant   => (:flat(750), 1_500, none, :discount)
  :state_heat_pump       => (:of_price(25), 3_000, :state, :check)
  :state_insulation      => (:of_price(40), 2_000, :state, :check)
  :state_wiring          => (:flat(800), 800, :state, :check)
  :brightwater_heat_pump => (:flat(1_600), 1_600, :brightwater, :check)
  :brightwater_hot_water => (:flat(900), 900, :brightwater, :check)
  :coop_heat             => (:of_price(15), 1_800, none, :check)
  :coop_insulation       => (:of_price(30), 900, none, :check)
  :gas_insulation        => (:of_price(50), 1_500, none, :check)
  :furnace_retirement    => (:flat(1_200), 1_200, none, :check)
  :renters               => (:flat(600), 1_200, none, :check)
  :mobile_home           => (:flat(2_500), 2_500, none, :check)
  :deep_retrofit         => (:after_other_aid(35), 6_500, none, :check)
  :town_top_up           => (:after_other_aid(10), 1_000, none, :check)
  :warm_seniors          => (:after_other_aid(50), 1_500, none, :check)
  :heat_pump_credit      => (:after_other_aid(30), 2_000, :tax, :tax_credit)
  :insulation_credit     => (:after_other_aid(30), 1_200, :tax, :tax_credit)
}

// The office, the papers to send it, the weeks for its approval, and the days to claim in.
table stated_paperwork(program: Program) -> (Office, List<Paper>, Int?, Int?) {
  :weatherization                         => (:county, [:assessment, :income_letter], 8, none)
  :clean_heat                             => (:state, [:income_letter], 5, none)
  :brightwater_instant                    => (:brightwater, [], none, none)
  :state_heat_pump                        => (:state, [], 3, 90)
  :state_insulation                       => (:state, [:assessment], 3, 90)
  :state_wiring                           => (:state, [], none, 90)
  :brightwater_heat_pump                  => (:brightwater, [], 2, 60)
  :brightwater_hot_water                  => (:brightwater, [], none, 60)
  :coop_heat or :coop_insulation          => (:coop, [], none, 45)
  :gas_insulation                         => (:gas_company, [:assessment], 1, 60)
  :furnace_retirement                     => (:air_district, [], 2, 30)
  :renters                                => (:town, [], 1, 60)
  :mobile_home                            => (:county, [:income_letter], 4, 60)
  :deep_retrofit                          => (:state, [:assessment], 6, 120)
  :town_top_up                            => (:town, [:income_letter], 2, 150)
  :warm_seniors                           => (:county, [:income_letter], 4, 180)
  :heat_pump_credit or :insulation_credit => (:revenue, [], none, none)
}
