// Proves that no total misleads her about what her ticks and dates have done. Each proof holds of
// every ledger for her work as it stands, and so of every total. No code uses this.
import ./catalog { Program }
import ./entered { EnteredHousehold }
import ./job { Job }
import ./ledger { Ledger, uninvoiced_aid }
import ./schedule { Schedule }

// The harm to avoid is that she counts on aid for a job that she bought without the approval or the
// discount that it needed.
pub proof fn no_total_counts_lost_aid(schedule: Schedule, entered: EnteredHousehold, aid: Ledger) {
  require identical(aid.work, schedule.household(entered).work)

  spec progress = schedule.progress
  claim every payment in aid.payments {
    (program, job) = (payment.program, payment.job)
    if payment.amount > 0 and progress.purchase(job) is some(purchase) {
      if program.terms().approval_weeks is not none {
        not purchase.was_made_without(program)
      } else if program.terms().payout == :discount and purchase.discounts != :unrecorded {
        purchase.took_discount(program)
      }
    }
  }

  prove every payment in aid.payments {
    if payment.amount > 0 { not progress.is_lost(payment.program, payment.job) }
  }
}

// The harm to avoid is that she's told that she bought a job too soon for a program that had
// approved it in time.
pub proof fn no_timely_purchase_is_blamed(
  schedule: Schedule,
  entered: EnteredHousehold,
  aid: Ledger,
) {
  require identical(aid.work, schedule.household(entered).work)

  claim every job: Job {
    every program: Program {
      is_approved = schedule.progress.purchase(job) is some(purchase)
        and purchase.approvers is some(approvers)
        and approvers.has(program)
      if is_approved and program.terms().approval_weeks is not none {
        aid.work.loss(program, job) != :bought_first and every payment in aid.payments {
          if payment.program == program and payment.job == job {
            payment.limit != :lost(:bought_first)
          }
        }
      }
    }
  }
}

// The harm to avoid is that she's promised a discount that her invoice didn't have, or that her
// purchases have used up.
pub proof fn no_discount_outruns_her_invoices(
  schedule: Schedule,
  entered: EnteredHousehold,
  aid: Ledger,
) {
  require identical(aid.work, schedule.household(entered).work)

  spec progress = schedule.progress
  claim every payment in aid.payments {
    if payment.program.terms().payout == :discount
        and progress.purchase(payment.job) is some(purchase)
        and purchase.discounts is :invoiced(_) {
      payment.amount <= (progress.invoiced(payment.program, payment.job) else 0)
    }
  }

  claim every program: Program {
    spent = Job.all.sum(job => Int(progress.invoiced(program, job) else 0))
    promised = uninvoiced_aid(aid.payments, program, aid.work)
    if program.terms().payout == :discount and promised > 0 {
      spent + promised <= program.terms().cap
    }
  }

  prove every program: Program {
    aid.work.spent(program) == Job.all.sum(job => Int(progress.invoiced(program, job) else 0))
  }
}

// The harm to avoid is that she counts on more than her letter gives, or on a sum that was meant
// for another program or job, or whose approval she has taken back.
pub proof fn no_amount_strays(schedule: Schedule, entered: EnteredHousehold, aid: Ledger) {
  require identical(aid.work, schedule.household(entered).work)

  spec progress = schedule.progress
  claim every payment in aid.payments {
    (program, job) = (payment.program, payment.job)
    most = match (progress.amount_of(program, job), program.terms().formula) {
      (some(amount), _) if progress.is_ticked_for(:get_approval(program), job) => Int(amount)
      (_, :flat(amount)) => Int(amount)
      (_, :of_price(percent)) => entered.work.cost(job) * percent / 100
      (_, :after_other_aid(percent)) => payment.unpaid * percent / 100
    }

    payment.amount <= most and (payment.amount == most or payment.limit is not none)
  }
}

// The harm to avoid is that she counts on aid whose approval can't come by the day that she has to
// buy. It's stated from her ticks and dates alone, so that a slip in `approval_day` can't hide in
// it.
pub proof fn no_total_counts_late_aid(schedule: Schedule, entered: EnteredHousehold, aid: Ledger) {
  require identical(aid.work, schedule.household(entered).work)

  spec progress = schedule.progress
  spec today = Int(schedule.today)
  claim every payment in aid.payments {
    (program, job) = (payment.program, payment.job)
    if payment.amount > 0
        and not progress.is_bought(job)
        and not progress.has_approved(program, job)
        and entered.work.buy_by(job) is some(date)
        and program.terms().approval_weeks is some(weeks) {
      send_by = max(Int(date), today) - 7 * weeks
      if progress.has_applied(program, job) {
        if progress.date_of(:apply(program)) is some(applied) { applied <= send_by }
      } else {
        today <= send_by and every paper in program.terms().papers {
          progress.has_paper(paper)
            or (progress.date_of(:obtain(paper)) else schedule.today) + 7 * paper.weeks <= send_by
        }
      }
    }
  }
}
