// What each ticked purchase had, and so what it has lost.
part of progress

pub fn Progress.purchase(self, job: Job) -> read Purchase? { @purchases.get(job) }
pub fn Progress.is_bought(self, job: Job) -> Bool { @ticks.has(:buy(job)) }

// This goes by the approvals that the purchase had, whatever she has ticked or unticked since.
pub fn Progress.loss(self, program: Program, job: Job) -> Loss? {
  claim result == match @purchases.get(job) {
    some(purchase) if program.terms().jobs.has(job) => purchase.loss(program)
    else => none
  }

  if not program.covers(job) { return none }
  (try @purchases.get(job)).loss(program)
}

pub fn Progress.is_lost(self, program: Program, job: Job) -> Bool {
  @loss(program, job) is not none
}

pub fn Progress.losses(self, job: Job) -> Map<Program, Loss> {
  claim every program: Program { result.get(program) == @loss(program, job) }

  var losses = Map<Program, Loss>()
  for at, program in Program.all {
    invariant every other: Program {
      losses.get(other) == if Int(other) < at { @loss(other, job) } else { none }
    }

    if @loss(program, job) is some(loss) { losses[program] = loss }
  }

  losses
}

pub fn Progress.invoices(self) -> Map<Job, Invoice> {
  claim every job: Job {
    every program: Program {
      @invoiced(program, job)
        == if result.get(job) is some(invoice) { invoice.get(program) } else { none }
    }
  }

  var invoices = Map<Job, Invoice>()
  for job, purchase in @purchases {
    if purchase.discounts is :invoiced(invoice) { invoices[job] = invoice }
  }

  invoices
}

pub fn Progress.has_discount_from(self, program: Program) -> Bool {
  claim result == any job: Job { @took_discount(program, job) }

  @purchases.any((_, purchase) => purchase.has_discount_from(program))
}

// Another tab may have ticked it already, and then its record and its date stand.
fn Progress.tick_purchase(edit self, job: Job, checklist: Checklist, today: Day) {
  if not @is_bought(job) {
    invoice = invoice_in(checklist, job)
    @purchases[job] = Purchase { approvers: @approvers_of(job), discounts: :invoiced(invoice) }
    @dates[:buy(job)] = today
  }

  @ticks[:buy(job)] = checklist.work.jobs()
}

fn Progress.approvers_of(self, job: Job) -> List<Program> {
  claim every program: Program {
    result.has(program) == @is_ticked_for(:get_approval(program), job)
  }

  Program.all.filter(program => @has_approved(program, job))
}

fn invoice_in(checklist: Checklist, job: Job) -> Invoice {
  claim is_invoice_shown(result, checklist, job)

  Map.of(checklist.discounts_on(job), off => (off.program, off.amount))
}

// Whether the purchase is ticked, and its step named this discount when she ticked it.
pub spec fn Progress.took_discount(self, program: Program, job: Job) -> Bool {
  @purchases.get(job) is some(purchase) and purchase.took_discount(program)
}

// What the purchase's step took off for this program when she ticked it, if anything.
pub spec fn Progress.invoiced(self, program: Program, job: Job) -> Dollars? {
  if @purchases.get(job) is some(purchase) { purchase.invoiced(program) } else { none }
}

// Whether this has each discount that the job's step shows, at its amount there, and no other.
spec fn is_invoice_shown(invoice: Invoice, checklist: Checklist, job: Job) -> Bool {
  (every off in checklist.discounts { off.job != job or invoice.has(off.program) })
    and every program, amount in invoice {
      any off in checklist.discounts {
        off.job == job and off.program == program and off.amount == amount
      }
    }
}

// A new purchase records the approvals that it had and the discounts that its step showed. No
// tick changes that while it's ticked, so none changes what's lost.
pub proof fn a_tick_records_just_its_purchase(
  before: Progress,
  step: Step,
  checklist: Checklist,
  today: Day,
) {
  spec after = before.with_tick(step, checklist, today)
  claim every job: Job {
    if step == :buy(job) and not before.is_bought(job) {
      after.purchases.get(job) is some(purchase)
        and purchase.discounts is :invoiced(invoice)
        and is_invoice_shown(invoice, checklist, job)
        and every program: Program {
          purchase.was_made_without(program)
            == not before.is_ticked_for(:get_approval(program), job)
        }
    } else {
      after.purchases.get(job) == before.purchases.get(job)
    }
  }

  claim every job: Job {
    every program: Program {
      if before.is_bought(job) { after.loss(program, job) == before.loss(program, job) }
    }
  }
}
