// The words in which a program's terms are written.
import json { Json }
import ./answers { Answer }
import ./job { Job }
import ./money { Dollars, Percent }

pub table Office | label: Str {
  county         | "Larch County Housing"
  state          | "State Energy Office"
  brightwater    | "Brightwater Electric"
  coop           | "Valley Co-op"
  gas_company    | "Northfield Gas"
  air_district   | "Clean Air District"
  town           | "Town of Millbrook"
  revenue        | "National Revenue Service"
}

// A cap that several programs share.
pub table Pool | label: Str            | cap: Dollars {
  state        | "state rebates"       | 4_000
  brightwater  | "Brightwater rebates" | 2_000
  tax          | "tax credits"         | 2_600
}

// Something that a household has to get before it can apply, and how long that takes.
pub table Paper | label: Str               | weeks: Int {
  assessment    | "home energy assessment" | 2
  income_letter | "proof of income letter" | 1
}

pub Paper is Json

// When the money arrives.
pub table Payout | label: Str {
  discount       | "Off the invoice"
  check          | "By check, after the work"
  tax_credit     | "At tax time"
}

pub type Formula =
  | flat(Dollars)  // This much for each job that's covered.
  | of_price(Percent)
  | after_other_aid(Percent)  // A share of what earlier programs have left unpaid.

pub data Terms {
  title: Text,
  office: Office,
  jobs: List<Job>,
  formula: Formula,
  cap: Dollars,  // The most that it pays over all of its jobs.
  pool: Pool? = none,
  payout: Payout = :check,
  // For each question that has an answer here, the household's answer has to be one of them.
  accepts: List<Answer>,
  papers: List<Paper> = [],
  approval_weeks: Int? = none,  // This is none if the program needs no approval.
  claim_days: Int? = none,      // How long after the purchase a check can be claimed.
}
