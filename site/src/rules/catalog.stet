// The programs of Larch County. The county, its offices and their programs are all made up.
import json { Json }
import ./job { Job }
import ./terms { Terms }

// Programs pay in this order, so one that's worked out after other aid comes after that aid.
pub type Program =
  | weatherization
  | clean_heat
  | brightwater_instant
  | state_heat_pump
  | state_insulation
  | state_wiring
  | brightwater_heat_pump
  | brightwater_hot_water
  | coop_heat
  | coop_insulation
  | gas_insulation
  | furnace_retirement
  | renters
  | mobile_home
  | deep_retrofit
  | town_top_up
  | warm_seniors
  | heat_pump_credit
  | insulation_credit

pub Program is Json

// Each pair is listed once, and cancels in both directions.
table rules_out(one: Program, other: Program) -> Bool {
  :weatherization      | :state_insulation or :coop_insulation or :gas_insulation => true
  :clean_heat          | :state_heat_pump or :state_wiring or :mobile_home => true
  :deep_retrofit       | :state_heat_pump or :state_insulation or :state_wiring => true
  :deep_retrofit       | :weatherization or :clean_heat => true
  :brightwater_instant | :brightwater_heat_pump or :brightwater_hot_water => true
  :gas_insulation      | :furnace_retirement            => true
  _                    | _                              => false
}

pub fn Program.excludes(self, other: Program) -> Bool {
  rules_out(self, other) or rules_out(other, self)
}

pub fn Program.rivals(self) -> List<Program> { Program.all.filter(other => @excludes(other)) }
pub fn Program.terms(self) -> read Terms { all_terms[Int(self)] }
pub fn Program.title(self) -> Text { @terms().title }
pub fn Program.covers(self, job: Job) -> Bool { @terms().jobs.has(job) }
pub fn Program.needs_approval(self) -> Bool { @terms().approval_weeks is not none }
pub fn Program.weeks_to_approve(self) -> Int { @terms().approval_weeks else 0 }
pub fn Program.counts_other_aid(self) -> Bool { @terms().formula is :after_other_aid(_) }

const all_terms: List<Terms> = Program.all.map(terms_of)
const insulation: List<Job> = [:attic, :walls, :sealing]
const equipment: List<Job> = [:heat_pump, :water_heater, :panel]

fn terms_of(program: Program) -> Terms {
  match program {
    :weatherization => Terms {
      title: "Weatherization Grant",
      office: :county,
      jobs: insulation,
      formula: :of_price(100),
      cap: 6_000,
      payout: :discount,
      accepts: [:low_income, :before_1980, :from_1980],
      papers: [:assessment, :income_letter],
      approval_weeks: 8,
    }
    :clean_heat => Terms {
      title: "Clean Heat Assist",
      office: :state,
      jobs: equipment,
      formula: :of_price(70),
      cap: 9_000,
      payout: :discount,
      accepts: [:low_income, :certified],
      papers: [:income_letter],
      approval_weeks: 5,
    }
    :brightwater_instant => Terms {
      title: "Brightwater Instant Discount",
      office: :brightwater,
      jobs: [:heat_pump, :water_heater],
      formula: :flat(750),
      cap: 1_500,
      payout: :discount,
      accepts: [:brightwater, :certified],
    }
    :state_heat_pump => Terms {
      title: "State Heat Pump Rebate",
      office: :state,
      jobs: [:heat_pump],
      formula: :of_price(25),
      cap: 3_000,
      pool: :state,
      accepts: [:owner, :certified],
      approval_weeks: 3,
      claim_days: 90,
    }
    :state_insulation => Terms {
      title: "State Insulation Rebate",
      office: :state,
      jobs: insulation,
      formula: :of_price(40),
      cap: 2_000,
      pool: :state,
      accepts: [:before_1980, :from_1980],
      papers: [:assessment],
      approval_weeks: 3,
      claim_days: 90,
    }
    :state_wiring => Terms {
      title: "State Wiring Rebate",
      office: :state,
      jobs: [:panel],
      formula: :flat(800),
      cap: 800,
      pool: :state,
      accepts: [:owner],
      claim_days: 90,
    }
    :brightwater_heat_pump => Terms {
      title: "Brightwater Cold-Climate Rebate",
      office: :brightwater,
      jobs: [:heat_pump],
      formula: :flat(1_600),
      cap: 1_600,
      pool: :brightwater,
      accepts: [:brightwater, :cold_climate],
      approval_weeks: 2,
      claim_days: 60,
    }
    :brightwater_hot_water => Terms {
      title: "Brightwater Hot Water Rebate",
      office: :brightwater,
      jobs: [:water_heater],
      formula: :flat(900),
      cap: 900,
      pool: :brightwater,
      accepts: [:brightwater],
      claim_days: 60,
    }
    :coop_heat => Terms {
      title: "Co-op Heat Pump Rebate",
      office: :coop,
      jobs: [:heat_pump, :water_heater],
      formula: :of_price(15),
      cap: 1_800,
      accepts: [:coop],
      claim_days: 45,
    }
    :coop_insulation => Terms {
      title: "Co-op Snug Home Rebate",
      office: :coop,
      jobs: [:attic, :walls],
      formula: :of_price(30),
      cap: 900,
      accepts: [:coop, :house, :mobile_home],
      claim_days: 45,
    }
    :gas_insulation => Terms {
      title: "Gas Saver Rebate",
      office: :gas_company,
      jobs: insulation,
      formula: :of_price(50),
      cap: 1_500,
      accepts: [:gas],
      papers: [:assessment],
      approval_weeks: 1,
      claim_days: 60,
    }
    :furnace_retirement => Terms {
      title: "Furnace Retirement Bonus",
      office: :air_district,
      jobs: [:heat_pump],
      formula: :flat(1_200),
      cap: 1_200,
      accepts: [:owner, :gas, :oil, :cold_climate],
      approval_weeks: 2,
      claim_days: 30,
    }
    :renters => Terms {
      title: "Renters' Comfort Voucher",
      office: :town,
      jobs: [:attic, :sealing],
      formula: :flat(600),
      cap: 1_200,
      accepts: [:renter, :in_town],
      approval_weeks: 1,
      claim_days: 60,
    }
    :mobile_home => Terms {
      title: "Mobile Home Heating Grant",
      office: :county,
      jobs: [:heat_pump],
      formula: :flat(2_500),
      cap: 2_500,
      accepts: [:mobile_home, :low_income, :middle_income],
      papers: [:income_letter],
      approval_weeks: 4,
      claim_days: 60,
    }
    :deep_retrofit => Terms {
      title: "Older Home Retrofit Grant",
      office: :state,
      jobs: insulation + equipment,
      formula: :after_other_aid(35),
      cap: 6_500,
      accepts: [:owner, :house, :before_1980, :certified],
      papers: [:assessment],
      approval_weeks: 6,
      claim_days: 120,
    }
    :town_top_up => Terms {
      title: "Millbrook Top-Up",
      office: :town,
      jobs: insulation + equipment,
      formula: :after_other_aid(10),
      cap: 1_000,
      accepts: [:in_town, :low_income, :middle_income],
      papers: [:income_letter],
      approval_weeks: 2,
      claim_days: 150,
    }
    :warm_seniors => Terms {
      title: "Warm Seniors Fund",
      office: :county,
      jobs: [:attic, :walls, :sealing, :heat_pump],
      formula: :after_other_aid(50),
      cap: 1_500,
      accepts: [:senior, :low_income, :middle_income],
      papers: [:income_letter],
      approval_weeks: 4,
      claim_days: 180,
    }
    :heat_pump_credit => Terms {
      title: "Heat Pump Tax Credit",
      office: :revenue,
      jobs: equipment,
      formula: :after_other_aid(30),
      cap: 2_000,
      pool: :tax,
      payout: :tax_credit,
      accepts: [:filer],
    }
    :insulation_credit => Terms {
      title: "Insulation Tax Credit",
      office: :revenue,
      jobs: insulation,
      formula: :after_other_aid(30),
      cap: 1_200,
      pool: :tax,
      payout: :tax_credit,
      accepts: [:owner, :filer],
    }
  }
}
