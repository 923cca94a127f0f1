// The steps that she has ticked off. A tick counts in every group that has its step.
import json { Json }
import ./catalog { Program }
import ./checklist { Checklist, Step }
import ./days { Day, RecentDay }
import ./job { Job }
import ./money { Dollars, Price }
import ./purchase { Discounts, Invoice, Loss, Purchase }
import ./terms { Paper }
import ./work { Work }

part progress/saving

pub type Progress {
  // Each tick keeps the jobs that were planned then, since an approval doesn't cover later ones.
  ticks: Map<Step, List<Job>> = Map(),
  // What each job had when she ticked its purchase.
  purchases: Map<Job, Purchase> = Map(),
  // When she applied, bought, or ordered a paper. A tick from an older save has no date.
  dates: Map<Step, Day> = Map(),
  // What each program's approval letter gives for a job.
  amounts: Map<(Program, Job), Price> = Map(),
  // The purchases that each ticked claim has covered. A claim from an older save has no entry.
  claimed: Map<Program, List<Job>> = Map(),
}
  // A purchase's record comes and goes with its tick, and a claim's doesn't outlast its own.
  claim every job: Job { @purchases.has(job) == @ticks.has(:buy(job)) }
  claim every program, _ in @claimed { @ticks.has(:collect(program)) }
  // No amount outlasts the approval that it came with.
  claim every key, _ in @amounts {
    @ticks.get(:get_approval(key.0)) is some(jobs) and jobs.has(key.1)
  }

pub fn Progress.new() -> Progress {
  claim every step: Step { not result.ticks.has(step) }

  Progress {}
}

// Whether the job was planned when this step was ticked.
pub spec fn Progress.is_ticked_for(self, step: Step, job: Job) -> Bool {
  @ticks.get(step) is some(jobs) and jobs.has(job)
}

// Whether the purchase is ticked, and its step named this discount when she ticked it.
pub spec fn Progress.took_discount(self, program: Program, job: Job) -> Bool {
  @purchases.get(job) is some(purchase) and purchase.took_discount(program)
}

// What the purchase's step took off for this program when she ticked it, if anything.
pub spec fn Progress.invoiced(self, program: Program, job: Job) -> Dollars? {
  if @purchases.get(job) is some(purchase) { purchase.invoiced(program) } else { none }
}

// A step that's ticked may still be open again, as `is_done` says.
pub fn Progress.is_ticked(self, step: Step) -> Bool { @ticks.has(step) }

pub fn Progress.has_covered(self, step: Step, job: Job) -> Bool {
  claim result == @is_ticked_for(step, job)

  @ticks.get(step) is some(jobs) and jobs.has(job)
}

pub fn Progress.purchase(self, job: Job) -> read Purchase? { @purchases.get(job) }

pub fn Progress.claimed_jobs(self, program: Program) -> read List<Job>? { @claimed.get(program) }

pub fn Progress.is_bought(self, job: Job) -> Bool { @ticks.has(:buy(job)) }

pub fn Progress.has_paper(self, paper: Paper) -> Bool { @ticks.has(:obtain(paper)) }

pub fn Progress.has_applied(self, program: Program, job: Job) -> Bool {
  claim result == @is_ticked_for(:apply(program), job)

  @has_covered(:apply(program), job)
}

pub fn Progress.has_approved(self, program: Program, job: Job) -> Bool {
  claim result == @is_ticked_for(:get_approval(program), job)

  @has_covered(:get_approval(program), job)
}

pub fn Progress.has_claimed(self, program: Program, job: Job) -> Bool {
  @claimed.get(program) is some(jobs) and jobs.has(job)
}

pub fn Progress.losses(self, job: Job) -> Map<Program, Loss> {
  claim every program: Program { result.get(program) == @loss(program, job) }

  var losses = Map<Program, Loss>()
  for at, program in Program.all {
    invariant every other: Program {
      losses.get(other) == if Int(other) < at { @loss(other, job) } else { none }
    }

    if @loss(program, job) is some(loss) { losses[program] = loss }
  }

  losses
}

// This goes by the approvals that the purchase had, whatever she has ticked or unticked since.
pub fn Progress.loss(self, program: Program, job: Job) -> Loss? {
  claim result == match @purchases.get(job) {
    some(purchase) if program.terms().jobs.has(job) => purchase.loss(program)
    else => none
  }

  if not program.covers(job) { return none }
  (try @purchases.get(job)).loss(program)
}

pub fn Progress.is_lost(self, program: Program, job: Job) -> Bool {
  @loss(program, job) is not none
}

pub fn Progress.invoices(self) -> Map<Job, Invoice> {
  claim every job: Job {
    every program: Program {
      @invoiced(program, job)
        == if result.get(job) is some(invoice) { invoice.get(program) } else { none }
    }
  }

  var invoices = Map<Job, Invoice>()
  for job, purchase in @purchases {
    if purchase.discounts is :invoiced(invoice) { invoices[job] = invoice }
  }

  invoices
}

pub fn Progress.is_done(self, step: Step, work: Work) -> Bool {
  // Quotes have to cover all the work, and a program's steps all the work that it pays for.
  spec to_cover = match step {
    :get_quotes => Job.all
    :apply(program) | :get_approval(program) | :collect(program) => program.terms().jobs
    :obtain(_) | :buy(_) => []
  }

  spec is_covered = every job in to_cover {
    if work.has(job) { @is_ticked_for(step, job) }
  }

  // A claim also has to cover each purchase that it's counted for, unless it has no record.
  spec is_claimed = if step is :collect(program) and @claimed.has(program) {
    every job: Job {
      if work.counts(program, job) and @is_bought(job) { @has_claimed(program, job) }
    }
  } else {
    true
  }

  claim result == (@ticks.has(step) and is_covered and is_claimed)

  @ticks.has(step) and @added_since(step, work).is_empty() and @bought_since(step, work).is_empty()
}

// The purchases that a ticked claim is counted for and hasn't covered, so that it's open again.
pub fn Progress.bought_since(self, step: Step, work: Work) -> List<Job> {
  claim every job: Job {
    result.has(job)
      == (step is :collect(program)
        and @claimed.has(program)
        and work.counts(program, job)
        and @is_bought(job)
        and not @has_claimed(program, job))
  }

  :collect(program) = step else return []
  covered = @claimed.get(program) else return []
  Job.all.filter(job => @is_bought(job) and work.counts(program, job) and not covered.has(job))
}

// The jobs that were planned after this step was ticked, and that it has to be done again for.
pub fn Progress.added_since(self, step: Step, work: Work) -> List<Job> {
  claim every job: Job {
    result.has(job)
      == (@ticks.has(step)
        and work.has(job)
        and step.has_to_cover(job)
        and not @is_ticked_for(step, job))
  }

  covered = @ticks.get(step) else return []
  work.jobs().filter(job => step.has_to_cover(job) and not covered.has(job))
}

pub fn Progress.has_discount_from(self, program: Program) -> Bool {
  claim result == any job: Job { @took_discount(program, job) }

  @purchases.any((_, purchase) => purchase.has_discount_from(program))
}

// Her progress once the step is ticked. This doesn't ask if it's locked, so go through
// `locks.tick`.
internal fn Progress.with_tick(self, step: Step, checklist: Checklist, today: Day) -> Progress {
  spec work = checklist.work
  claim result.is_done(step, work)
  claim every job: Job { result.is_ticked_for(step, job) == work.has(job) }

  claim every other: Step {
    other == step or result.ticks.get(other) == @ticks.get(other)
  }

  // A new purchase records the approvals that it had and the discounts that its step showed. No
  // tick changes that while it's ticked, so none changes what's lost.
  claim every job: Job {
    if step == :buy(job) and not @is_bought(job) {
      result.purchases.get(job) is some(purchase)
        and purchase.discounts is :invoiced(invoice)
        and is_invoice_shown(invoice, checklist, job)
        and every program: Program {
          purchase.was_made_without(program) == not @is_ticked_for(:get_approval(program), job)
        }
    } else {
      result.purchases.get(job) == @purchases.get(job)
    }
  }

  claim every job: Job {
    every program: Program {
      if @is_bought(job) { result.loss(program, job) == @loss(program, job) }
    }
  }

  // A claim covers the purchases that it's counted for now, and those that it had covered @
  claim if step is :collect(program) { result.claimed.has(program) }
  claim every program: Program {
    if step == :collect(program) {
      every job: Job {
        result.has_claimed(program, job)
          == (@is_bought(job) and (work.counts(program, job) or @has_claimed(program, job)))
      }
    } else {
      result.claimed.get(program) == @claimed.get(program)
    }
  }

  // An application or a purchase records today, unless it's done already.
  spec is_dated = step is :apply(_) | :buy(_) and not @is_done(step, work)
  claim every other: Step {
    result.date_of(other) == if is_dated and other == step { some(today) } else { @date_of(other) }
  }

  // An approval that's ticked again keeps its amounts for the jobs that it still covers.
  claim every job: Job {
    every program: Program {
      is_dropped = step == :get_approval(program) and not work.has(job)
      result.amount_of(program, job) == if is_dropped { none } else { @amount_of(program, job) }
    }
  }

  was_done = @is_done(step, checklist.work)
  var after = copy self
  after.amounts.retain((key, _) => step != :get_approval(key.0) or checklist.work.has(key.1))
  if step is :buy(job) and not was_done {
    invoice = invoice_in(checklist, job)
    after.purchases[job] = Purchase { approvers: @approvers_of(job), discounts: :invoiced(invoice) }
  }

  after.ticks[step] = checklist.work.jobs()
  if step is :collect(program) {
    after.claimed[program] = @to_claim_for(program, checklist.work)
  }

  if step is :apply(_) | :buy(_) and not was_done { after.dates[step] = today }
  after
}

fn Progress.to_claim_for(self, program: Program, work: Work) -> List<Job> {
  claim every job: Job {
    result.has(job)
      == (@is_bought(job) and (work.counts(program, job) or @has_claimed(program, job)))
  }

  Job.all.filter(
    job => @is_bought(job) and (work.counts(program, job) or @has_claimed(program, job))
  )
}

// The harm to avoid is that a claim shows as done while it's counted for a job that she bought
// after making it. A claim covers only what's bought, and no purchase adds to that, as `tick` says.
pub proof fn no_purchase_hides_behind_a_claim(
  progress: Progress,
  program: Program,
  job: Job,
  work: Work,
) {
  require progress.claimed.has(program) and not progress.has_claimed(program, job)

  claim if progress.is_bought(job) and work.counts(program, job) {
    not progress.is_done(:collect(program), work)
  }
}

fn Progress.approvers_of(self, job: Job) -> List<Program> {
  claim every program: Program {
    result.has(program) == @is_ticked_for(:get_approval(program), job)
  }

  Program.all.filter(program => @has_approved(program, job))
}

fn invoice_in(checklist: Checklist, job: Job) -> Invoice {
  claim is_invoice_shown(result, checklist, job)

  Map.of(checklist.discounts_on(job), off => (off.program, off.amount))
}

// Whether this has each discount that the job's step shows, at its amount there, and no other.
spec fn is_invoice_shown(invoice: Invoice, checklist: Checklist, job: Job) -> Bool {
  (every off in checklist.discounts { off.job != job or invoice.has(off.program) })
    and every program, amount in invoice {
      any off in checklist.discounts {
        off.job == job and off.program == program and off.amount == amount
      }
    }
}

pub fn Progress.untick(edit self, step: Step) {
  claim every work: Work { not @is_done(step, work) }
  claim every other: Step {
    other == step or @ticks.get(other) == (old @ticks).get(other)
  }

  claim every job: Job {
    @purchases.get(job) == if step == :buy(job) { none } else { (old @purchases).get(job) }
  }

  claim every program: Program {
    @claimed.get(program)
      == if step == :collect(program) { none } else { (old @claimed).get(program) }
  }

  claim every other: Step {
    @date_of(other)
      == if other == step and step is not :obtain(_) { none } else { (old self).date_of(other) }
  }

  claim every job: Job {
    every program: Program {
      @amount_of(program, job)
        == if step == :get_approval(program) { none } else { (old self).amount_of(program, job) }
    }
  }

  @amounts.retain((key, _) => step != :get_approval(key.0))
  if step is :buy(job) { _ = @purchases.swap_remove(job) }
  if step is :collect(program) { _ = @claimed.swap_remove(program) }
  _ = @ticks.swap_remove(step)
  if step is not :obtain(_) { _ = @dates.swap_remove(step) }
}

pub fn Progress.date_of(self, step: Step) -> Day? { @dates.get(step) }

pub fn Progress.takes_date(self, step: Step) -> Bool {
  step is :obtain(_) or (step is :apply(_) | :buy(_) and @ticks.has(step))
}

// Returns false if the date is refused. Only a paper's can be cleared.
pub fn Progress.set_date(edit self, step: Step, day: RecentDay?, today: Day) -> Bool {
  claim result == match step {
    :obtain(_) => not (day is some(ordered) and ordered > today)
    :apply(_) | :buy(_) => @ticks.has(step) and day is some(done) and done <= today
    else => false
  }

  claim every other: Step {
    @date_of(other) == if result and other == step { day } else { (old self).date_of(other) }
  }

  // No date changes what's ticked, or what a purchase had.
  claim identical(self, Progress { ..old self, dates: @dates })

  if not @takes_date(step) { return false }
  match day {
    some(given) if given <= today => @dates[step] = given
    none if step is :obtain(_) => _ = @dates.swap_remove(step)
    else => return false
  }

  true
}

pub fn Progress.approved_amounts(self) -> Map<(Program, Job), Price> { @amounts }

pub fn Progress.amount_of(self, program: Program, job: Job) -> Price? {
  @amounts.get((program, job))
}

// The planned jobs that this program's approval covered, each of which can have an amount.
pub fn Progress.approved_jobs(self, program: Program, work: Work) -> List<Job> {
  claim every job: Job {
    result.has(job)
      == (work.has(job)
        and program.terms().jobs.has(job)
        and @is_ticked_for(:get_approval(program), job))
  }

  work.jobs().filter(job => program.covers(job) and @has_approved(program, job))
}

// This does nothing if the approval isn't ticked for the job, as when another tab has unticked it.
pub fn Progress.set_amount(edit self, program: Program, job: Job, amount: Price?) {
  spec is_approved = (old self).is_ticked_for(:get_approval(program), job)
  claim every other_job: Job {
    every other: Program {
      @amount_of(other, other_job)
        == if is_approved and other == program and other_job == job {
          amount
        } else {
          (old self).amount_of(other, other_job)
        }
    }
  }

  claim identical(self, Progress { ..old self, amounts: @amounts })

  if not @has_approved(program, job) { return }
  match amount {
    some(given) => @amounts[(program, job)] = given
    none => _ = @amounts.swap_remove((program, job))
  }
}
