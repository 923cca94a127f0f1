// What each step of a checklist tells her to do.
import ./rules/catalog { Program }
import ./rules/checklist { Checklist, Step }
import ./rules/group { Group }
import ./rules/job { Job }
import ./rules/money { dollars }
import ./wording

pub fn title(step: Step) -> Text {
  match step {
    :get_quotes => "Get written quotes"
    :obtain(paper) => "Get a {paper.label}"
    :apply(program) => "Apply for {program.title()}"
    :get_approval(program) => "Get approval for {program.title()}"
    :buy(job) => "Buy the {job.noun}"
    :collect(program) => "Claim {program.title()}"
  }
}

pub fn detail(step: Step, group: Group, checklist: Checklist) -> Text {
  match step {
    :get_quotes =>
      "For the {wording.job_names(checklist.work.jobs())}. Don't sign or pay a deposit yet."
    :obtain(paper) => {
      askers = group.programs().filter(program => program.terms().papers.has(paper))
      "Allow {wording.weeks(paper.weeks)}. You need it for {wording.titles(askers)}."
    }
    :apply(program) => {
      papers = program.terms().papers.map(paper => " and your {paper.label}").join("")
      "Send your quotes{papers} to {program.terms().office.label}."
    }
    :get_approval(program) =>
      "Allow {wording.weeks(program.weeks_to_approve())}, and get it in writing."
    :buy(job) => invoice(job, checklist)
    :collect(program) => deadline(program) + aid_to_declare(program, group, checklist)
  }
}

fn invoice(job: Job, checklist: Checklist) -> Text {
  price = checklist.work.cost(job)
  discounts = checklist.discounts_on(job)
  off = discounts.sum(payment => Int(payment.amount))
  if off == 0 { return "You pay {dollars(price)}." }

  sources = wording.titles(discounts.map(payment => payment.program))
  "You pay {dollars(price - off)}. Check that the invoice takes off {dollars(off)} for {sources}."
}

fn deadline(program: Program) -> Text {
  days = program.terms().claim_days else return "Claim it on your next tax return."
  "Send the invoice to {program.terms().office.label} within {days} days of buying."
}

fn aid_to_declare(program: Program, group: Group, checklist: Checklist) -> Text {
  earlier = group.programs()
    .filter(other => Step.collect(program).waits_for(:collect(other), checklist.work))
  if earlier.is_empty() { "" } else { " Declare any aid from {wording.titles(earlier)}." }
}
