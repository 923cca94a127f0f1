// Lives through some months at random, and remembers what she did and was shown, apart from what
// the rules record. It's far quicker than the page's shopper, so it can take many more turns.
import random
import ./answers { Answer, Question }
import ./catalog { Program }
import ./checklist { Checklist, Step }
import ./days { Day }
import ./group { Group }
import ./household { Household }
import ./model
import ./progress { Progress }
import ./schedule { Schedule }
import ./search { best_groups }
import ./work { Job }

const turns = 24

data Wanderer {
  dice: random.Rng,
  entered: Household,
  schedule: Schedule = Schedule { progress: Progress(), today: 20_829 },
  groups: List<Group> = [],
  rank: Int = 0,
  // The discounts that each ticked purchase's step showed.
  invoices: Map<Job, Map<Program, Int>> = Map(),
}

// Half of the households can have every discount, which few would by chance.
fn Wanderer.new(seed: u32) -> Wanderer {
  var entered = model.random_household(seed)
  if seed % 2 == 0 {
    for answer in [Answer.low_income, :before_1980, :certified] { entered.answers.give(answer) }
  }

  var wanderer = Wanderer { dice: random.stream(seed, 8), entered }
  wanderer.look()
  wanderer
}

fn Wanderer.look(edit self) { @groups = best_groups(@schedule.household(@entered)) }
fn Wanderer.checklist(self) -> Checklist { @groups[@rank % @groups.size].checklist() }

fn Wanderer.wander(edit self) {
  job = Job.all[@dice.below(Job.all.size)]
  match @dice.below(16) {
    0..=3 => @buy(job)
    4 | 5 => @claim_some()
    6 => @untick(@dice.choice(@checklist().steps) else panic("no steps"))
    7 | 8 => @entered.work.set_planned(job, not @entered.work.has(job))
    9 => @entered.work.set_price(job, model.random_amount(edit @dice))
    10 => @entered.answers.give(Answer.all[@dice.below(Answer.all.size)])
    11 => for question in Question.all {
      if @entered.answers.to(question) is none { @entered.answers.give(question.choices()[0]) }
    }
    12 => for program in @dice.sample(Program.all, 6) {
      @schedule.progress.set_amount(program, job, model.random_amount(edit @dice))
    }
    13 => @entered.work.set_buy_by(job, if @dice.chance(0.7) { @schedule.today } else { none })
    14 => @schedule.today += @dice.below(60)
    else => @rank = @dice.below(3)
  }

  @look()
}

// She does just the paperwork that this purchase waits for.
fn Wanderer.buy(edit self, job: Job) {
  checklist = @checklist()
  for step in checklist.steps {
    is_needed = match step {
      :apply(program) | :get_approval(program) => checklist.work.counts(program, job)
      :buy(own) => own == job
      else => step is not :collect(_)
    }

    if is_needed { @tick(step, checklist) }
  }
}

fn Wanderer.claim_some(edit self) {
  checklist = @checklist()
  for step in checklist.steps {
    if step is :collect(_) and @dice.chance(0.8) { @tick(step, checklist) }
  }
}

fn Wanderer.tick(edit self, step: Step, checklist: Checklist) {
  if @schedule.progress.is_done(step, checklist.work) { return }
  today = @schedule.today
  @schedule.progress.tick(step, checklist, today)
  if not @schedule.progress.is_done(step, checklist.work) { return }
  if step is :buy(job) {
    @invoices[job] = Map.of(checklist.discounts_on(job), off => (off.program, Int(off.amount)))
  }
}

fn Wanderer.untick(edit self, step: Step) {
  @schedule.progress.untick(step)
  if step is :buy(job) { _ = @invoices.swap_remove(job) }
}

test "whatever she does, no group promises a discount that her purchases have used up" (seed: u32) {
  set_time_limit(5m)
  var she = Wanderer(seed)
  for _ in 0..turns {
    she.wander()
    for group in she.groups {
      to_come = group.checklist().discounts.filter(off => not she.invoices.has(off.job))
      for program in Program.all {
        spent = she.invoices.values().sum(invoice => invoice.get(program) else 0)
        promised = to_come.filter(off => off.program == program).sum(off => Int(off.amount))
        expect spent + promised <= program.terms().cap
      }
    }
  }
}
