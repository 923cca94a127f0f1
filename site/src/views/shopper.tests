// Uses the page at random, and remembers what she did and read there, apart from what it saves.
import random
import test_tabs { BrowserTab, css, open_tab }
import ../rules/answers { Answer }
import ../rules/catalog { Program }
import ../rules/entered { EnteredHousehold }
import ../rules/job { Job }
import ../rules/model { Purchase, Purchases }
import ../rules/money { dollars }
import ./helpers { click_each }
import ./saves { save_of, write_save }

pub data Shopper {
  dice: random.Rng,
  household: EnteredHousehold,
  approved_jobs: Map<Program, List<Job>> = Map(),
  purchases: Purchases = Map(),
}

// Half of the households can have the instant discount, which few would by chance.
pub fn Shopper.new(seed: u32) -> Shopper {
  var household = model.random_household(seed)
  if seed % 2 == 0 {
    household.answers.give(:brightwater)
    household.answers.give(:certified)
  }

  Shopper { dice: random.stream(seed, 1), household }
}

pub fn Shopper.open(self) -> BrowserTab {
  tab = open_tab("/?screen=compare")
  write_save(tab, save_of(@household))
  tab
}

// Buys something and then changes her mind about something, starting and ending on Compare.
pub fn Shopper.wander(edit self, tab: BrowserTab) {
  groups = tab.count(css("article"))
  if groups > 0 {
    tab.click(css("#group-{1 + @dice.below(groups)} footer button"))
    @buy(tab, @dice.choice(@household.work.jobs()) else panic("no work"))
  }

  job = Job.all[@dice.below(Job.all.size)]
  match @dice.below(4) {
    0 => if groups > 0 and @household.work.has(job) and @purchases.swap_remove(job) is not none {
      tab.click("Buy the {job.noun}")
    }
    1 => {
      @household.work.set_planned(job, not @household.work.has(job))
      click_each(tab, ["Your home", job.label])
    }
    2 => {
      program = Program.all[@dice.below(Program.all.size)]
      if not @household.left_out.has(program) {
        _ = @household.left_out.add(program)
        click_each(tab, ["Programs", program.title(), "Leave it out of my groups"])
      }
    }
    else => for answer in @dice.sample(Answer.all, 4) {
      @household.answers.give(answer)
      click_each(tab, ["Your home", answer.label])
    }
  }

  tab.click("Compare")
}

fn Shopper.buy(edit self, tab: BrowserTab, job: Job) {
  steps = tab.texts(css(".step"))
  for step in steps {
    if step.starts_with("Buy ") { break }
    if tab.is_checked(step) { continue }
    tab.click(step)
    for program in Program.all.filter(program => step == "Get approval for {program.title()}") {
      @approved_jobs[program] = @household.work.jobs()
    }
  }

  if @purchases.has(job) { return }
  purchase = "Buy the {job.noun}"
  invoice = tab.texts(css(".detail"))[steps.find(purchase) else panic("no purchase")]
  tab.click(purchase)
  approved = @approved_jobs.keys().filter(program => @approved_jobs[program].has(job))
  named = Program.all.filter(program => invoice.contains(program.title()))

  // The step gives one sum for all of its discounts, so the model says how that's divided.
  history = model.after_buying(@purchases)
  var discounts = Map<Program, Int>(), off = 0
  for at, program in named {
    so_far = model.aid_by_job(@household.work, named[..at + 1], history)[Int(job)]
    discounts[program] = so_far - off
    off = so_far
  }

  expect invoice.starts_with("You pay {dollars(@household.work.cost(job) - off)}.")
  @purchases[job] = Purchase { approved, discounts }
}
