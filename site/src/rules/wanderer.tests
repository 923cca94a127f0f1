// Lives through some months at random, and remembers what she did and was shown, apart from what
// the rules record. It's far quicker than the page's shopper, so it can take many more turns.
import random
import ../wording
import ./answers { Answer, Question }
import ./catalog { Program }
import ./checklist { Checklist, Step }
import ./days { Day }
import ./deadlines { last_days }
import ./entered { EnteredHousehold }
import ./fixtures { january_11 }
import ./group { Group }
import ./job { Job }
import ./ledger { Ledger }
import ./locks
import ./model { Diary, Purchase, Purchases }
import ./progress { Progress }
import ./schedule { Schedule }
import ./search { best_groups }
import ./warnings { skipped }

const turns = 40

data Wanderer {
  dice: random.Rng,
  entered: EnteredHousehold,
  schedule: Schedule = Schedule { progress: Progress(), today: january_11 },
  groups: List<Group> = [],
  rank: Int = 0,
  purchases: Purchases = Map(),
  diary: Diary = Diary { today: january_11 },
  // The jobs that were bought when she ticked each claim.
  bought_by_then: Map<Program, List<Job>> = Map(),
}

// Half of the households can have every discount, which few would by chance.
fn Wanderer.new(seed: u32) -> Wanderer {
  var entered = model.random_household(seed)
  if seed % 2 == 0 {
    for answer in [Answer.low_income, :before_1980, :certified] { entered.answers.give(answer) }
  }

  var wanderer = Wanderer { dice: random.stream(seed, 8), entered }
  wanderer.look()
  wanderer
}

fn Wanderer.look(edit self) { @groups = best_groups(@schedule.household(@entered)) }
fn Wanderer.checklist(self) -> Checklist { @groups[@rank % @groups.size].checklist() }

fn Wanderer.wander(edit self) {
  job = Job.all[@dice.below(Job.all.size)]
  match @dice.below(16) {
    0..=2 => @buy(job)
    3 => for other in Job.all { @buy(other) }
    4 => @claim_some()
    5 => {
      @entered.work.set_planned(job, true)
      @hurry_or_relax(job)
      @look()
      @claim_some()
    }
    6 => @untick(@dice.choice(@checklist().steps) else panic("no steps"))
    7 | 8 => @entered.work.set_planned(job, not @entered.work.has(job))
    9 => @entered.work.set_price(job, model.random_amount(edit @dice))
    10 => @entered.answers.give(Answer.all[@dice.below(Answer.all.size)])
    11 => for question in Question.all {
      if @entered.answers.to(question) is none { @entered.answers.give(question.choices()[0]) }
    }
    12 => for program in @dice.sample(Program.all, 6) {
      @schedule.progress.set_amount(program, job, model.random_amount(edit @dice))
    }
    13 => for other in @dice.sample(Job.all, 3) { @hurry_or_relax(other) }
    14 => {
      @schedule.today += @dice.below(60)
      @diary.today = @schedule.today
    }
    else => @rank = @dice.below(3)
  }

  @look()
}

fn Wanderer.hurry_or_relax(edit self, job: Job) {
  if @diary.buy_by.swap_remove(job) is none { @diary.buy_by[job] = @diary.today }
  @entered.work.set_buy_by(job, if @diary.buy_by.has(job) { Day(@diary.today) } else { none })
}

// She does just the paperwork that this purchase waits for.
fn Wanderer.buy(edit self, job: Job) {
  checklist = @checklist()
  for step in checklist.steps {
    is_needed = match step {
      :apply(program) | :get_approval(program) => checklist.work.counts(program, job)
      :buy(own) => own == job
      else => step is not :collect(_)
    }

    if is_needed { @tick(step, checklist) }
  }

  @look()
}

fn Wanderer.claim_some(edit self) {
  checklist = @checklist()
  for step in checklist.steps {
    if step is :collect(_) and @dice.chance(0.8) { @tick(step, checklist) }
  }
}

fn Wanderer.tick(edit self, step: Step, checklist: Checklist) {
  if @schedule.progress.is_done(step, checklist.work) { return }
  today = @schedule.today
  locks.tick(edit @schedule.progress, step, checklist, today)
  if not @schedule.progress.is_done(step, checklist.work) { return }
  @diary.note_tick(step, checklist.work, today)
  if step is :collect(program) { @bought_by_then[program] = @purchases.keys() }
  if step is :buy(job) {
    approved = Program.all.filter(program => @schedule.progress.has_approved(program, job))
    discounts = Map.of(checklist.discounts_on(job), off => (off.program, Int(off.amount)))
    @purchases[job] = Purchase { approved, discounts }
  }
}

fn Wanderer.untick(edit self, step: Step) {
  @schedule.progress.untick(step)
  @diary.note_untick(step)
  if step is :buy(job) { _ = @purchases.swap_remove(job) }
}

// How she stands after each of her turns.
fn after_each_turn(seed: u32) -> List<Wanderer> {
  var she = Wanderer(seed), stages = List<Wanderer>()
  for _ in 0..turns {
    she.wander()
    stages.push(she)
  }

  stages
}

test "whatever she does, no group promises a discount that her purchases have used up" (seed: u32) {
  set_time_limit(5m)
  for she in after_each_turn(seed) {
    for group in she.groups {
      to_come = group.checklist().discounts.filter(off => not she.purchases.has(off.job))
      for program in Program.all {
        spent = she.purchases.values().sum(purchase => purchase.discounts.get(program) else 0)
        promised = to_come.filter(off => off.program == program).sum(off => Int(off.amount))
        expect spent + promised <= program.terms().cap
      }
    }
  }
}

test "whatever she does, no group counts or hopes for a discount that her invoice lacked" (
  seed: u32,
) {
  set_time_limit(5m)
  for she in after_each_turn(seed) {
    for group in she.groups {
      hoped = Ledger(group.household.work, group.programs())
      for payment in group.firm_aid.payments + hoped.payments {
        purchase = she.purchases.get(payment.job) else continue
        if payment.program.terms().payout != :discount { continue }
        expect payment.amount <= (purchase.discounts.get(payment.program) else 0)
      }
    }
  }
}

test "whatever she does, the arithmetic says “bought first” of no job that was approved in time" (
  seed: u32,
) {
  set_time_limit(5m)
  for she in after_each_turn(seed) {
    (lost, undiscounted) = (model.lost_by(she.purchases), model.undiscounted(she.purchases))
    work = she.groups[0].household.work
    for program in Program.all {
      for payment in Ledger(work, [program]).payments {
        working = wording.working(payment, work)
        is_in_order = undiscounted.has((program, payment.job))
        expect is_in_order
          == (working == "Not counted, because your invoice had no discount from it")
        if working.contains("bought first") {
          expect lost.has((program, payment.job)) and not is_in_order
        }
      }
    }
  }
}

test "whatever she does, Programs says “bought first” only if a planned job really was" (
  seed: u32,
) {
  set_time_limit(5m)
  for she in after_each_turn(seed) {
    (lost, undiscounted) = (model.lost_by(she.purchases), model.undiscounted(she.purchases))
    household = she.groups[0].household
    for program in Program.all {
      jobs = household.work.jobs().filter(job => program.covers(job) and lost.has((program, job)))
      reason = wording.reason(household, program)
      is_ruled_out = not jobs.is_empty()
        and household.status(program) == :not_eligible
        and not reason.starts_with("Ruled out by")
      is_in_order = jobs.all(job => undiscounted.has((program, job)))
      expect reason.contains("bought first") == (is_ruled_out and not is_in_order)
      expect reason.contains("no discount") == (is_ruled_out and is_in_order)
    }
  }
}

test "whatever she does, the groups and their totals are the model's" (seed: u32) {
  set_time_limit(5m)
  she = after_each_turn(seed)[turns - 1]

  // What's too slow, and which amounts stand, are checked against the model elsewhere.
  var history = model.after_buying(she.purchases)
  for program in Program.all {
    for job in Job.all {
      if she.groups[0].household.work.is_too_slow(program, job) {
        history.unpaid.push((program, job))
      }

      if she.schedule.progress.amount_of(program, job) is some(amount) {
        history.letters[(program, job)] = amount
      }
    }
  }

  expect she.groups.map(group => (copy group.firm, group.firm_total()))
    == model.groups(she.entered, history)
      .map(firm => (copy firm, model.total(she.entered.work, firm, history)))
}

test "whatever she does, no claim is done while it's counted for a later purchase" (seed: u32) {
  set_time_limit(5m)
  for she in after_each_turn(seed) {
    work = she.checklist().work
    for program, bought in she.bought_by_then {
      if not she.schedule.progress.is_done(:collect(program), work) { continue }
      expect she.purchases.keys().filter(job => work.counts(program, job) and not bought.has(job))
        == []
    }
  }
}

// What's lost or too slow is checked against the model elsewhere.
fn counted_in(group: Group) -> List<(Program, Job)> {
  work = group.household.work
  model.counted(work.entered, group.programs(), [])
    .filter(((program, job)) => work.counts(program, job))
}

test "whatever she does, the open claims and the last days are the model's" (seed: u32) {
  set_time_limit(5m)
  for she in after_each_turn(seed) {
    for group in she.groups {
      (checklist, counted) = (group.checklist(), counted_in(group))
      left = checklist.steps.filter(step => not she.schedule.progress.is_done(step, checklist.work))
      for step in checklist.steps {
        :collect(program) = step else continue
        expect left.has(step)
          == checklist.work.jobs().any(job => she.diary.has_to_claim(program, job, counted))
      }

      expect last_days(she.schedule, checklist) == checklist.steps.map(
        step => she.diary.last_day(step, left, checklist.work.jobs(), counted)
      )
    }
  }
}

test "whatever she does, a claim waits for just the jobs that she can buy in time" (seed: u32) {
  set_time_limit(5m)
  for she in after_each_turn(seed) {
    (group, today) = (she.groups[0], she.schedule.today)
    (checklist, progress) = (group.checklist(), she.schedule.progress)
    for step in checklist.steps {
      :collect(program) = step else continue
      if progress.is_done(step, checklist.work) { continue }

      awaited = she.diary.awaited(program, checklist.work.jobs(), counted_in(group))
      expect locks.blockers(step, she.schedule, checklist)
        == checklist.steps.filter(other => awaited.has(other))

      var ticked = copy progress
      locks.tick(edit ticked, step, checklist, today)
      expect ticked.is_done(step, checklist.work) == (awaited.size == 0)
      expect skipped(ticked, step, checklist) == []
    }
  }
}
