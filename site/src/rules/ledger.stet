// Works out what a list of programs pays, job by job.
import ./catalog { Program }
import ./job { Job }
import ./money { Dollars }
import ./purchase { Loss }
import ./terms { Formula, Payout, Pool }
import ./work { Work }

// What held a payment below its program's offer.
pub type Limit =
  | lost(Loss)
  | too_slow(expected: Int)
  | cost_of_job
  | own_cap
  | shared_cap(Pool)
  | spent_cap                   // Other jobs' invoices have used the rest of the cap.
  | invoice(discount: Dollars)  // Her invoice had no more.

pub data Payment {
  program: Program,
  job: Job,
  unpaid: Dollars,  // What earlier programs had left of the job's cost.
  amount: Dollars,
  limit: Limit?,
}

pub type Ledger { pub readonly work: Work, pub readonly payments: List<Payment> }
  // Combined aid never exceeds the cost of a job, a program's cap or a shared cap.
  claim every job: Job { aid_for(@payments, job) <= @work.cost(job) }
  claim every program: Program { aid_by(@payments, program) <= program.terms().cap }
  claim every pool: Pool { aid_from(@payments, pool) <= pool.cap }
  // No discount is above the one that its job's invoice had from that program.
  claim every payment in @payments {
    if payment.program.terms().payout == :discount
        and @work.invoiced(payment.program, payment.job) is some(discount) {
      payment.amount <= discount
    }
  }
  // The jobs that have had no discount from a program share what the others' invoices have left.
  claim every program: Program {
    if program.terms().payout == :discount {
      uninvoiced_aid(@payments, program, @work)
        <= max(0, program.terms().cap - @work.spent(program))
    }
  }
  // A program only pays for a job that it covers, and pays nothing if the purchase has lost it.
  claim every payment in @payments { payment.program.terms().jobs.has(payment.job) }
  claim every payment in @payments {
    if @work.has_lost(payment.program, payment.job) { payment.amount == 0 }
  }
  // Nor does it pay for a job that it's too slow for.
  claim every payment in @payments {
    if @work.is_too_slow(payment.program, payment.job) { payment.amount == 0 }
  }
  // If a job was approved in time and then had no discount, that's the reason that she's given.
  claim every payment in @payments {
    (payment.limit == :lost(:no_discount))
      == (@work.loss(payment.program, payment.job) == :no_discount)
  }
  // Any other payment is its program's whole offer, or as much of it as the limits leave room for.
  claim every at, payment in @payments { is_due(payment, @payments[..at], @work) }

// This works a payment out afresh from the terms, so don't share any of it with `Ledger.pay`.
spec fn is_due(payment: Payment, earlier: [Payment], work: Work) -> Bool {
  terms = payment.program.terms()
  cost = work.cost(payment.job)
  unpaid = cost - aid_for(earlier, payment.job)
  estimate = match terms.formula {
    :flat(amount) => Int(amount)
    :of_price(percent) => cost * percent / 100
    :after_other_aid(percent) => unpaid * percent / 100
  }

  offer = if work.approved_amount(payment.program, payment.job) is some(approved) {
    Int(approved)
  } else {
    estimate
  }

  own_room = terms.cap - aid_by(earlier, payment.program)
  shared_room = if terms.pool is some(pool) { pool.cap - aid_from(earlier, pool) } else { own_room }
  invoiced = work.invoiced(payment.program, payment.job)
  invoice_room = if terms.payout != :discount {
    own_room
  } else if invoiced is some(discount) {
    Int(discount)
  } else {
    max(0, terms.cap - work.spent(payment.program)) - uninvoiced_aid(earlier, payment.program, work)
  }

  loss = work.loss(payment.program, payment.job)
  late_approval = work.late_approval(payment.program, payment.job)
  is_explained = match payment.limit {
    none => payment.amount == offer
    some(:lost(why)) => loss == why
    some(:too_slow(expected)) => late_approval == expected
    some(:cost_of_job) => payment.amount == unpaid < offer
    some(:own_cap) => payment.amount == own_room < offer
    some(:shared_cap(pool)) => terms.pool == pool and payment.amount == shared_room < offer
    some(:spent_cap) => invoiced is none and payment.amount == invoice_room < min(offer, own_room)
    some(:invoice(discount)) => invoiced == discount and payment.amount == discount < offer
  }

  due = if loss is not none or late_approval is not none {
    0
  } else {
    min(min(offer, unpaid), min(min(own_room, shared_room), invoice_room))
  }

  payment.amount == due and payment.unpaid == unpaid and is_explained
}

// Whether these programs, and no others, have paid in the catalog's order, once for each planned
// job that they cover. With `is_due`, that settles every amount.
pub spec fn Ledger.is_paid_by(self, programs: [Program]) -> Bool {
  turns_taken(@payments) == Program.all.flat_map(program => turns_due(program, programs, @work))
}

// Whether this is what the programs pay together toward the work.
pub spec fn is_total_aid(total: Int, work: Work, programs: [Program]) -> Bool {
  any ledger: Ledger {
    identical(ledger.work, work)
      and ledger.is_paid_by(programs)
      and total == aid_in(ledger.payments)
  }
}

// The same programs always pay the same total, however they're listed.
pub proof fn total_aid_is_settled(work: Work, programs: [Program], same: [Program]) {
  require every program: Program { programs.has(program) == same.has(program) }

  claim every total: Int {
    every again: Int {
      if is_total_aid(total, work, programs) and is_total_aid(again, work, same) { total == again }
    }
  }

  prove every one: Ledger {
    every other: Ledger {
      if identical(one.work, other.work) and one.is_paid_by(programs) and other.is_paid_by(same) {
        aid_in(one.payments) == aid_in(other.payments)
      }
    }
  } by {
    if identical(one.work, other.work) and one.is_paid_by(programs) and other.is_paid_by(same) {
      pay_alike(one, other, one.payments.size)
    }
  }
}

proof fn pay_alike(one: Ledger, other: Ledger, count: Int) {
  require identical(one.work, other.work)
    and turns_taken(one.payments) == turns_taken(other.payments)
  require 0 <= count <= one.payments.size

  spec ours = one.payments[..count]
  spec theirs = other.payments[..count]
  claim aid_in(ours) == aid_in(theirs)
  claim every job: Job { aid_for(ours, job) == aid_for(theirs, job) }
  claim every program: Program { aid_by(ours, program) == aid_by(theirs, program) }
  claim every pool: Pool { aid_from(ours, pool) == aid_from(theirs, pool) }
  claim every program: Program {
    uninvoiced_aid(ours, program, one.work) == uninvoiced_aid(theirs, program, one.work)
  }

  if count > 0 {
    pay_alike(one, other, count - 1)
    prove turns_taken(one.payments)[count - 1] == turns_taken(other.payments)[count - 1]
    prove one.payments[count - 1].amount == other.payments[count - 1].amount
  }
}

spec fn turns_taken(payments: [Payment]) -> [(Program, Job)] {
  payments.map(payment => (payment.program, payment.job))
}

spec fn turns_due(program: Program, programs: [Program], work: Work) -> [(Program, Job)] {
  if programs.has(program) { turns_for(program, program.terms().jobs, work) } else { [] }
}

spec fn turns_for(program: Program, jobs: [Job], work: Work) -> [(Program, Job)] {
  jobs.filter(job => work.has(job)).map(job => (program, job))
}

pub spec fn aid_in(payments: [Payment]) -> Int { payments.sum(payment => Int(payment.amount)) }

spec fn aid_for(payments: [Payment], job: Job) -> Int {
  payments.sum(payment => if payment.job == job { Int(payment.amount) } else { 0 })
}

spec fn aid_by(payments: [Payment], program: Program) -> Int {
  payments.sum(payment => if payment.program == program { Int(payment.amount) } else { 0 })
}

spec fn aid_from(payments: [Payment], pool: Pool) -> Int {
  payments.sum(payment => if payment.program.terms().pool == pool {
    Int(payment.amount)
  } else {
    0
  })
}

// What the program pays for the jobs that have no invoice with its discount.
pub spec fn uninvoiced_aid(payments: [Payment], program: Program, work: Work) -> Int {
  payments.sum(
    payment => if payment.program == program and work.invoiced(program, payment.job) is none {
      Int(payment.amount)
    } else {
      0
    }
  )
}

// The programs pay in the catalog's order, however they're listed here.
pub fn Ledger.new(work: Work, programs: [Program]) -> Ledger {
  claim identical(result.work, work)
  claim every payment in result.payments { programs.has(payment.program) }
  claim result.is_paid_by(programs)

  var ledger = Ledger { work, payments: [] }
  for rank, program in Program.all {
    invariant turns_taken(ledger.payments)
      == Program.all[..rank].flat_map(earlier => turns_due(earlier, programs, work))

    if not programs.has(program) { continue }
    spec before = turns_taken(ledger.payments)
    for at, job in program.terms().jobs {
      invariant turns_taken(ledger.payments)
        == before + turns_for(program, program.terms().jobs[..at], work)

      if work.has(job) { ledger.pay(program, job) }
    }
  }

  ledger
}

fn Ledger.pay(edit self, program: Program, job: Job) {
  proved require program.terms().jobs.has(job)

  terms = program.terms()
  cost = @work.cost(job)
  unpaid = Dollars(cost - @paid_for(job))
  estimate = estimate_of(terms.formula, cost, unpaid)
  offer: Dollars = @work.approved_amount(program, job) else estimate

  if @reason_for_nothing(program, job, offer) is some(reason) {
    @payments.push(Payment { program, job, unpaid, amount: 0, limit: reason })
    return
  }

  var payment = Payment { program, job, unpaid, amount: offer, limit: none }
  payment.hold_to(unpaid, :cost_of_job)
  payment.hold_to(terms.cap - @paid_by(program), :own_cap)
  if terms.pool is some(pool) {
    payment.hold_to(pool.cap - @paid_from(pool), :shared_cap(pool))
  }

  if terms.payout == :discount {
    match @work.invoiced(program, job) {
      some(discount) => payment.hold_to(discount, :invoice(discount))
      none => payment.hold_to(@unspent(program), :spent_cap)
    }
  }

  @payments.push(payment)
}

// Why the program isn't counted for the job. An offer of nothing needs no such reason, except that
// she's always told if her invoice had no discount.
fn Ledger.reason_for_nothing(self, program: Program, job: Job, offer: Dollars) -> Limit? {
  match (@work.loss(program, job), @work.late_approval(program, job)) {
    (some(loss), _) if offer > 0 or loss == :no_discount => :lost(loss)
    (none, some(day)) if offer > 0 => :too_slow(day)
    else => none
  }
}

// What her invoices, and the other jobs so far, have left of the program's cap. A tick from a tab
// that's out of date can make her invoices come to more than the cap, which leaves nothing.
fn Ledger.unspent(self, program: Program) -> Dollars {
  proved require program.terms().payout == :discount
  claim result
    == max(0, program.terms().cap - @work.spent(program))
      - uninvoiced_aid(@payments, program, @work)

  shared_out = @payments.sum(
    payment => payment.amount_if(
      payment.program == program and @work.invoiced(program, payment.job) is none
    )
  )
  max(0, program.terms().cap - @work.spent(program)) - shared_out
}

// Shares are rounded down to the dollar.
fn estimate_of(formula: Formula, cost: Dollars, unpaid: Dollars) -> Dollars {
  match formula {
    :flat(amount) => amount
    :of_price(percent) => cost * percent / 100
    :after_other_aid(percent) => unpaid * percent / 100
  }
}

fn Payment.hold_to(edit self, room: Dollars, limit: Limit) {
  if room < @amount {
    @amount = room
    @limit = limit
  }
}

fn Payment.amount_if(self, counts: Bool) -> Int {
  if counts { @amount } else { 0 }
}

pub fn Ledger.paid_for(self, job: Job) -> Int {
  claim result == aid_for(@payments, job)

  @payments.sum(payment => payment.amount_if(payment.job == job))
}

pub fn Ledger.paid_by(self, program: Program) -> Int {
  claim result == aid_by(@payments, program)

  @payments.sum(payment => payment.amount_if(payment.program == program))
}

pub fn Ledger.paid_from(self, pool: Pool) -> Int {
  claim result == aid_from(@payments, pool)

  @payments.sum(payment => payment.amount_if(payment.program.terms().pool == pool))
}

pub fn Ledger.paid_as(self, payout: Payout) -> Int {
  claim result == @payments.sum(payment => if payment.program.terms().payout == payout {
    Int(payment.amount)
  } else {
    0
  })

  @payments.sum(payment => payment.amount_if(payment.program.terms().payout == payout))
}

pub fn Ledger.total(self) -> Int {
  claim result == aid_in(@payments)
  claim 0 <= result <= @work.total_cost()

  Job.all.sum(job => @paid_for(job))
}

pub fn Ledger.left_to_pay(self) -> Int {
  claim result >= 0 and result + @total() == @work.total_cost()

  @work.total_cost() - @total()
}

// Checks and tax credits come later, so she has to find this much when she buys.
pub fn Ledger.due_at_purchase(self) -> Int {
  claim result == @left_to_pay() + @paid_as(:check) + @paid_as(:tax_credit)

  @work.total_cost() - @paid_as(:discount)
}
