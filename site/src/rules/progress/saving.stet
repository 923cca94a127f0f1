// How her progress is laid out in a save. Each version of the page added a field to this, so an
// older save lacks the later ones, and so does a tick that was made back then.
part of progress

type SavedProgress {
  ticks: Map<Step, List<Job>> = Map(),
  approved_in_time: Map<Job, List<Program>> = Map(),
  discounts_named: Map<Job, List<Program>> = Map(),
  dates: Map<Step, Day> = Map(),
  amounts: Map<(Program, Job), Price> = Map(),
  invoices: Map<Job, Invoice> = Map(),
  claimed: Map<Program, List<Job>> = Map(),
}
  // A save that breaks one of these can't be read.
  claim every job, _ in @invoices { @ticks.has(:buy(job)) }
  claim every program, _ in @claimed { @ticks.has(:collect(program)) }
  claim every key, _ in @amounts {
    @ticks.get(:get_approval(key.0)) is some(jobs) and jobs.has(key.1)
  }

pub SavedProgress is Json

pub Progress is StandIn {
  fn stand_in(self) -> SavedProgress {
    claim identical(result.ticks, @ticks)
      and identical(result.dates, @dates)
      and identical(result.amounts, @amounts)
      and identical(result.claimed, @claimed)
    claim every job, purchase in @purchases { result.purchase(job) == purchase }

    var saved = SavedProgress { ticks: @ticks, dates: @dates, amounts: @amounts, claimed: @claimed }
    for job, purchase in @purchases {
      invariant identical(saved.ticks, @ticks)
        and identical(saved.dates, @dates)
        and identical(saved.amounts, @amounts)
        and identical(saved.claimed, @claimed)
      invariant every other, written in @purchases {
        if _rest.has(other) {
          saved.has_nothing_for(other)
        } else {
          saved.purchase(other) == written
        }
      }

      saved.add_purchase(job, purchase)
    }

    saved
  }

  fn from_stand_in(take saved: SavedProgress) -> Progress? {
    Progress {
      ticks: saved.ticks,
      purchases: saved.purchases(),
      dates: saved.dates,
      amounts: saved.amounts,
      claimed: saved.claimed,
    }
  }
}

// Earlier versions left a purchase's approvals and names behind when she unticked it, so this goes
// by the ticks.
fn SavedProgress.purchases(self) -> Map<Job, Purchase> {
  claim every job: Job {
    result.get(job) == if @ticks.has(:buy(job)) { some(@purchase(job)) } else { none }
  }

  Map.of(Job.all.filter(job => @ticks.has(:buy(job))), job => (job, @purchase(job)))
}

// Every version that has written an invoice has written its names too.
fn SavedProgress.purchase(self, job: Job) -> Purchase {
  var discounts = Discounts.unrecorded
  if @discounts_named.get(job) is some(named) {
    discounts = if @invoices.get(job) is some(invoice) {
      :invoiced(invoice)
    } else {
      :only_named(named)
    }
  }

  Purchase { approvers: @approved_in_time.get(job), discounts }
}

// The names are written beside the invoice, so that a tab with an earlier version can read them.
fn SavedProgress.add_purchase(edit self, job: Job, purchase: Purchase) {
  proved require @ticks.has(:buy(job))

  if purchase.approvers is some(approvers) { @approved_in_time[job] = approvers }
  match purchase.discounts {
    :invoiced(invoice) => {
      @discounts_named[job] = invoice.keys()
      @invoices[job] = invoice
    }
    :only_named(named) => @discounts_named[job] = named
    :unrecorded => {}
  }
}

spec fn SavedProgress.has_nothing_for(self, job: Job) -> Bool {
  not @approved_in_time.has(job) and not @discounts_named.has(job) and not @invoices.has(job)
}

// The harm to avoid is that a reload changes what she has done.
pub proof fn a_save_reads_back(progress: Progress) {
  claim Progress.from_stand_in(progress.stand_in()) is some(again)
    and identical(again, Progress { ..progress, purchases: again.purchases })
    and every job: Job { again.purchases.get(job) == progress.purchases.get(job) }
}
