// Works out what a list of programs pays, job by job.
import ./catalog { Program }
import ./money { Dollars }
import ./terms { Formula, Payout, Pool }
import ./work { Job, Work }

// What held a payment below its program's offer.
pub type Limit = cost_of_job | own_cap | shared_cap(Pool)

pub data Payment {
  program: Program,
  job: Job,
  unpaid: Dollars,  // What earlier programs had left of the job's cost.
  amount: Dollars,
  limit: Limit?,
}

pub type Ledger { pub readonly work: Work, pub readonly payments: List<Payment> }
  // Combined aid never exceeds the cost of a job, a program's cap or a shared cap.
  claim every job: Job { aid_for(@payments, job) <= @work.cost(job) }
  claim every program: Program { aid_by(@payments, program) <= program.terms().cap }
  claim every pool: Pool { aid_from(@payments, pool) <= pool.cap }

spec fn aid_for(payments: [Payment], job: Job) -> Int {
  payments.sum(payment => if payment.job == job { Int(payment.amount) } else { 0 })
}

spec fn aid_by(payments: [Payment], program: Program) -> Int {
  payments.sum(payment => if payment.program == program { Int(payment.amount) } else { 0 })
}

spec fn aid_from(payments: [Payment], pool: Pool) -> Int {
  payments.sum(payment => if payment.program.terms().pool == pool {
    Int(payment.amount)
  } else {
    0
  })
}

// The programs pay in the catalog's order, however they're listed here.
pub fn Ledger.new(work: Work, programs: [Program]) -> Ledger {
  claim identical(result.work, work)
  claim every payment in result.payments { programs.has(payment.program) }

  var ledger = Ledger { work, payments: [] }
  for program in Program.all {
    if not programs.has(program) { continue }
    for job in program.terms().jobs {
      if work.has(job) { ledger.pay(program, job) }
    }
  }

  ledger
}

fn Ledger.pay(edit self, program: Program, job: Job) {
  terms = program.terms()
  unpaid = Dollars(@work.cost(job) - @paid_for(job))
  offer = offer_of(terms.formula, @work.cost(job), unpaid)

  var payment = Payment { program, job, unpaid, amount: offer, limit: none }
  payment.hold_to(unpaid, :cost_of_job)
  payment.hold_to(terms.cap - @paid_by(program), :own_cap)
  if terms.pool is some(pool) {
    payment.hold_to(pool.cap - @paid_from(pool), :shared_cap(pool))
  }

  @payments.push(payment)
}

// Shares are rounded down to the dollar.
fn offer_of(formula: Formula, cost: Dollars, unpaid: Dollars) -> Dollars {
  match formula {
    :flat(amount) => amount
    :of_price(percent) => cost * percent / 100
    :after_other_aid(percent) => unpaid * percent / 100
  }
}

fn Payment.hold_to(edit self, room: Dollars, limit: Limit) {
  if room < @amount {
    @amount = room
    @limit = limit
  }
}

fn Payment.amount_if(self, counts: Bool) -> Int {
  if counts { @amount } else { 0 }
}

pub fn Ledger.paid_for(self, job: Job) -> Int {
  claim result == aid_for(@payments, job)

  @payments.sum(payment => payment.amount_if(payment.job == job))
}

pub fn Ledger.paid_by(self, program: Program) -> Int {
  claim result == aid_by(@payments, program)

  @payments.sum(payment => payment.amount_if(payment.program == program))
}

pub fn Ledger.paid_from(self, pool: Pool) -> Int {
  claim result == aid_from(@payments, pool)

  @payments.sum(payment => payment.amount_if(payment.program.terms().pool == pool))
}

pub fn Ledger.paid_as(self, payout: Payout) -> Int {
  @payments.sum(payment => payment.amount_if(payment.program.terms().payout == payout))
}

pub fn Ledger.total(self) -> Int {
  claim 0 <= result <= @work.total_cost()

  Job.all.sum(job => @paid_for(job))
}

pub fn Ledger.left_to_pay(self) -> Int { @work.total_cost() - @total() }

// Checks and tax credits come later, so she has to find this much when she buys.
pub fn Ledger.due_at_purchase(self) -> Int { @work.total_cost() - @paid_as(:discount) }
