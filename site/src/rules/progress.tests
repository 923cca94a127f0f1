import ./catalog { Program }
import ./entered { EnteredHousehold }
import ./fixtures { january_11, work_of }
import ./ledger { Payment }
import ./locks
import ./schedule { Schedule }
import ./warnings { skipped }

const today = january_11
const attic_job = work_of([(:attic, 2_000)])

fn finished(checklist: Checklist) -> Progress {
  var progress = Progress()
  for step in checklist.steps { locks.tick(edit progress, step, checklist, today) }

  progress
}

fn as_it_stands(work: Work, progress: Progress) -> Work {
  Schedule { progress, today }.household(EnteredHousehold { work: work.entered }).work
}

fn steps_left(progress: Progress, checklist: Checklist) -> List<Step> {
  checklist.steps.filter(step => not progress.is_done(step, checklist.work))
}

test "ticking from the bottom up only gets one stage further each time" {
  checklist = Checklist(attic_job, [:state_insulation])
  var progress = Progress()
  for left in [4, 3, 2, 1, 0] {
    for step in reverse checklist.steps { locks.tick(edit progress, step, checklist, today) }
    expect steps_left(progress, checklist) == checklist.steps[6 - left..]
  }
}

test "any checklist can be finished from the top down" (work: Work, programs: List<Program>) {
  checklist = Checklist(work, programs)
  expect steps_left(finished(checklist), checklist) == []
}

test "an approval can't be ticked from a checklist that doesn't have it" {
  var progress = Progress()
  locks.tick(
    edit progress,
    :get_approval(:state_insulation),
    Checklist(attic_job, [:coop_insulation]),
    today,
  )
  expect not progress.is_done(:get_approval(:state_insulation), attic_job)
}

test "unticking a step leaves the others ticked" {
  checklist = Checklist(attic_job, [:state_insulation, :town_top_up])
  step = each(checklist.steps)
  var progress = finished(checklist)
  progress.untick(step)
  expect steps_left(progress, checklist) == [step]
}

test "a new job reopens the quotes and the programs that cover it, and a new price doesn't" {
  programs: List<Program> = [:state_insulation, :renters]
  progress = finished(Checklist(attic_job, programs))
  expect steps_left(progress, Checklist(work_of([(:attic, 9_000)]), programs)) == []

  more_work = work_of([(:attic, 2_000), (:walls, 5_000)])
  expect progress.added_since(:get_approval(:state_insulation), more_work) == [:walls]
  expect steps_left(progress, Checklist(more_work, programs)) == [
    :get_quotes,
    :apply(:state_insulation),
    :get_approval(:state_insulation),
    :buy(:walls),
    :collect(:state_insulation),
  ]
}

test "a tick counts in another group, whose own approvals still lock the purchase" {
  var progress = finished(Checklist(attic_job, [:state_insulation]))
  progress.untick(:buy(:attic))
  other = Checklist(attic_job, [:state_insulation, :gas_insulation])
  expect locks.blockers(:buy(:attic), Schedule { progress, today }, other)
    == [:get_approval(:gas_insulation)]
}

test "steps that were done in order have skipped nothing, whatever jobs are added later" (
  work: Work,
  programs: List<Program>,
  added: List<Job>,
) {
  progress = finished(Checklist(work, programs))
  var more_work = copy work
  for job in added { more_work.entered.set_planned(job, true) }

  for_new_jobs = Program.all.filter(program => not work.jobs().any(job => program.covers(job)))
  later = Checklist(more_work, programs + for_new_jobs)
  expect later.steps.flat_map(step => skipped(progress, step, later)) == []
}

test "a step that's taken back was skipped by each later one that needed it" {
  checklist = Checklist(attic_job, [:state_insulation, :town_top_up])
  taken_back = each(checklist.steps)
  var progress = finished(checklist)
  progress.untick(taken_back)
  for step in checklist.steps {
    expected: List<Step> = if step.waits_for(taken_back, attic_job) { [taken_back] } else { [] }
    expect skipped(progress, step, checklist) == expected
  }
}

test "a purchase loses just the programs for its job whose approvals were ticked after it" (
  work: Work,
  in_time: List<Program>,
  late: List<Program>,
) {
  // Each invoice has the discounts that came in time, since it would otherwise lose those too.
  discounts = in_time.filter(program => program.terms().payout == :discount).flat_map(program => {
    Job.all.map(job => Payment { program, job, unpaid: 1, amount: 1, limit: none })
  })

  var progress = finished(Checklist(work, in_time, discounts))
  checklist = Checklist(work, in_time + late)
  for step in steps_left(progress, checklist) { locks.tick(edit progress, step, checklist, today) }

  // Taking back a tick by mistake, and making it again, doesn't make it late.
  for step in checklist.steps.filter(step => step is :get_approval(_)) {
    progress.untick(step)
    locks.tick(edit progress, step, checklist, today)
  }

  bought = as_it_stands(work, progress)
  for job in work.jobs() {
    asked = (in_time + late).filter(program => program.needs_approval() and program.covers(job))
    expect asked.filter(program => bought.has_lost(program, job))
      == asked.filter(program => not in_time.has(program))
    expect skipped(progress, :buy(job), checklist) == []
  }
}

const two_jobs = work_of([(:attic, 2_000), (:walls, 5_000)])
const two_programs: List<Program> = [:state_insulation, :gas_insulation]

fn amounts_used(progress: Progress) -> List<(Program, Job, Int)> {
  work = as_it_stands(two_jobs, progress)
  Program.all.flat_map(program => {
    Job.all.filter_map(job => (program, job, Int(try work.approved_amount(program, job))))
  })
}

test "an amount is taken only for a job that its program has approved, and can be cleared" {
  var progress = finished(Checklist(attic_job, [:state_insulation]))
  expect progress.approved_jobs(:state_insulation, two_jobs) == [:attic]
  progress.set_amount(:state_insulation, :attic, 700)
  progress.set_amount(:state_insulation, :walls, 800)
  progress.set_amount(:gas_insulation, :attic, 900)
  expect amounts_used(progress) == [(:state_insulation, :attic, 700)]

  progress.set_amount(:state_insulation, :attic, none)
  expect amounts_used(progress) == []
}

test "unticking an approval forgets its amounts, and no other step does" {
  checklist = Checklist(two_jobs, two_programs)
  var progress = finished(checklist)
  for job in two_jobs.jobs() { progress.set_amount(:state_insulation, job, 700) }

  progress.set_amount(:gas_insulation, :attic, 900)
  before = amounts_used(progress)
  step = each(checklist.steps)
  progress.untick(step)
  locks.tick(edit progress, step, checklist, today)
  expect amounts_used(progress) == before.filter(used => step != :get_approval(used.0))
}

test "an approval that's ticked again keeps its amounts for the jobs that it still covers" {
  var progress = finished(Checklist(two_jobs, two_programs))
  for job in two_jobs.jobs() { progress.set_amount(:state_insulation, job, 700) }

  for work in [work_of([(:attic, 2_000), (:sealing, 900)]), copy two_jobs] {
    checklist = Checklist(work, two_programs)
    for step in steps_left(progress, checklist) {
      locks.tick(edit progress, step, checklist, today)
    }
  }

  expect amounts_used(progress) == [(:state_insulation, :attic, 700)]
}

test "a saved amount is read only along with its approval" {
  amounts = `"amounts":[[["state_insulation","attic"],700]]}`
  approved = `{"ticks":[[{"get_approval":"state_insulation"},["attic"]]],`
  expect amounts_used(json.decode<Progress>(approved + amounts))
    == [(:state_insulation, :attic, 700)]
  expect json.try_decode<Progress>(approved.replace("attic", "walls") + amounts) is none
  expect json.try_decode<Progress>(approved + amounts.replace("700", "0")) is none
}

test "a saved invoice, or a claim's record, is read only along with its tick" {
  (tick, record) = each(
    (`{"buy":"attic"}`, `"invoices":[["attic",[["weatherization",700]]]]}`),
    (`{"collect":"state_insulation"}`, `"claimed":[["state_insulation",["attic"]]]}`),
  )
  expect json.try_decode<Progress>(`{"ticks":[[` + tick + `,["attic"]]],` + record) is not none
  expect json.try_decode<Progress>(`{"ticks":[],` + record) is none
}

const attic_bought = `{"ticks":[[{"buy":"attic"},["attic"]]]`

test "each kind of purchase is read from its save, and written as it was" {
  approved = `,"approved_in_time":[["attic",["weatherization"]]]`
  named = `,"discounts_named":[["attic",["weatherization"]]]`
  invoiced = `,"invoices":[["attic",[["weatherization",700]]]]`
  approvers: List<Program> = [:weatherization]
  invoice = Map.of(approvers, program => (program, Dollars(700)))
  cases: List<(List<Text>, Purchase)> = [
    ([], Purchase { approvers: none, discounts: :unrecorded }),
    ([approved], Purchase { approvers, discounts: :unrecorded }),
    ([approved, named], Purchase { approvers, discounts: :only_named([:weatherization]) }),
    ([approved, named, invoiced], Purchase { approvers, discounts: :invoiced(invoice) }),
  ]

  for (records, purchase) in cases {
    progress = json.decode<Progress>(attic_bought + records.join("") + "}")
    expect progress.purchases.values() == [purchase]
    for record in [approved, named, invoiced] {
      expect json.encode(progress).contains(record) == records.has(record)
    }
  }
}
