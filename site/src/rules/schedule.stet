// How long the paperwork takes. Papers are obtained side by side, and so are approvals.
import ./catalog { Program }

pub fn paper_weeks(program: Program) -> Int {
  program.terms().papers.map(paper => paper.weeks).max() else 0
}

pub fn approval_weeks(program: Program) -> Int { program.terms().approval_weeks else 0 }

pub fn weeks_before_buying(programs: [Program]) -> Int {
  programs.map(program => paper_weeks(program) + approval_weeks(program)).max() else 0
}

expect weeks_before_buying([:coop_heat]) == 0
expect weeks_before_buying([:clean_heat, :weatherization]) == 10
expect weeks_before_buying([:clean_heat, :gas_insulation]) == 6
