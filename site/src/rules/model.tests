// A slow, plain version of the rules, for tests to compare with. It shares only the catalog's data
// with the real code, and catalog.tests checks that.
import random
import ./answers { Answer, Question }
import ./catalog { Program }
import ./checklist { Step }
import ./entered { EnteredHousehold, EnteredWork }
import ./job { Job }
import ./money { Price }
import ./terms { Paper, Pool }
import ./work { Work }

// Most questions are answered, a few programs are left out, and prices range from tiny to large
// enough to reach every cap.
pub fn random_household(seed: u32) -> EnteredHousehold {
  var dice = random.new(seed), household = EnteredHousehold {}
  for question in Question.all {
    choices = question.choices()
    if dice.below(5) > 0 { household.answers.give(choices[dice.below(choices.size)]) }
  }

  for job in Job.all {
    household.work.set_planned(job, dice.below(3) > 0)
    highest = if dice.below(2) == 0 { 2_000 } else { 20_000 }
    household.work.set_price(job, 1 + dice.below(highest))
  }

  for _ in 0..dice.below(3) {
    _ = household.left_out.add(Program.all[dice.below(Program.all.size)])
  }

  household
}

// What a job had when she ticked its purchase.
pub data Purchase { approved: List<Program>, discounts: Map<Program, Int> }

pub type Purchases = Map<Job, Purchase>

// The jobs that each program pays nothing for.
pub fn lost_by(purchases: Purchases) -> List<(Program, Job)> {
  var lost = List<(Program, Job)>()
  for job, purchase in purchases {
    for program in Program.all {
      is_unapproved =
        program.terms().approval_weeks is not none and not purchase.approved.has(program)
      is_unnamed = program.terms().payout == :discount and not purchase.discounts.has(program)
      if is_unapproved or is_unnamed { lost.push((program, job)) }
    }
  }

  lost
}

// The lost jobs that she did everything in order for, whose invoices lacked the program's discount.
pub fn undiscounted(purchases: Purchases) -> List<(Program, Job)> {
  lost_by(purchases).filter(((program, job)) => purchases[job].approved.has(program))
}

// About half of the jobs are bought, each with about half of the approvals and discounts.
pub fn random_losses(seed: u32) -> List<(Program, Job)> {
  var dice = random.stream(seed, 2), purchases = Purchases()
  for job in dice.sample(Job.all, 1 + dice.below(5)) {
    had = dice.sample(Program.all, Program.all.size / 2)
    purchases[job] = Purchase { approved: had, discounts: Map.of(had, program => (program, 1)) }
  }

  lost_by(purchases)
}

// The amount that each program's letter gives for a job.
pub type Letters = Map<(Program, Job), Price>

// Some are far below an estimate, and some above every cap.
pub fn random_amount(edit dice: random.Rng) -> Price {
  highest = [100, 2_000, 12_000][dice.below(3)]
  1 + dice.below(highest)
}

// About half of the jobs that could have an amount have one, whether or not they're planned.
pub fn random_letters(seed: u32) -> Letters {
  var dice = random.stream(seed, 7), letters = Letters()
  for program in Program.all.filter(program => program.terms().approval_weeks is not none) {
    for job in program.terms().jobs {
      if dice.below(2) == 0 { letters[(program, job)] = random_amount(edit dice) }
    }
  }

  letters
}

// The jobs that were planned when she ticked a claim, and the purchases that it has covered.
pub data Claim { planned: List<Job>, covered: List<Job> }

// What she has told the page of her paperwork and her dates.
pub data Diary {
  today: Int,
  buy_by: Map<Job, Int> = Map(),
  ordered: Map<Paper, Int> = Map(),
  papers: Set<Paper> = Set(),
  applied_on: Map<Program, Int> = Map(),
  applied_for: Map<Program, List<Job>> = Map(),
  approved_for: Map<Program, List<Job>> = Map(),
  bought_on: Map<Job, Int> = Map(),
  claims: Map<Program, Claim> = Map(),
}

pub fn Diary.note_tick(edit self, step: Step, work: Work, day: Int) {
  match step {
    :get_quotes => {}
    :obtain(paper) => _ = @papers.add(paper)
    :apply(program) => {
      @applied_on[program] = day
      @applied_for[program] = work.jobs()
    }
    :get_approval(program) => @approved_for[program] = work.jobs()
    :buy(job) => @bought_on[job] = day
    :collect(program) => {
      covered =
        @bought_on.keys().filter(job => work.counts(program, job) or @has_claimed(program, job))
      @claims[program] = Claim { planned: work.jobs(), covered }
    }
  }
}

pub fn Diary.note_untick(edit self, step: Step) {
  match step {
    :get_quotes => {}
    :obtain(paper) => _ = @papers.swap_remove(paper)
    :apply(program) => _ = @applied_for.swap_remove(program)
    :get_approval(program) => _ = @approved_for.swap_remove(program)
    :buy(job) => _ = @bought_on.swap_remove(job)
    :collect(program) => _ = @claims.swap_remove(program)
  }
}

fn Diary.has_claimed(self, program: Program, job: Job) -> Bool {
  @claims.get(program) is some(made) and made.covered.has(job)
}

// Whether the program's claim has yet to be made, or made again, on this job's account.
pub fn Diary.has_to_claim(self, program: Program, job: Job, counted: [(Program, Job)]) -> Bool {
  made = @claims.get(program) else return true
  if not made.planned.has(job) { return program.terms().jobs.has(job) }
  counted.has((program, job)) and @bought_on.has(job) and not made.covered.has(job)
}

// Lives through the days from today, sending the application as soon as she has its papers.
pub fn Diary.approval_day(self, program: Program, job: Job) -> Int? {
  weeks = try program.terms().approval_weeks
  if @approved_for.get(program) is some(jobs) and jobs.has(job) { return none }

  var sent: Int? = none, day = @today
  if @applied_for.get(program) is some(jobs) and jobs.has(job) { sent = @applied_on[program] }
  loop {
    has_papers = program.terms().papers.all(paper => {
      @papers.has(paper) or (day - (@ordered.get(paper) else @today)) / 7 >= paper.weeks
    })

    if sent is none and has_papers { sent = day }
    if sent is some(start) and (day - start) / 7 >= weeks { return day }
    day += 1
  }
}

// The jobs that each program has lost or is too slow for. No purchase's step named a discount.
pub fn Diary.unpaid(self) -> List<(Program, Job)> {
  var unpaid = lost_by(Map.of(@bought_on.keys(), job => {
    approved = @approved_for.keys().filter(program => @approved_for[program].has(job))
    (job, Purchase { approved, discounts: Map() })
  }))

  for job, date in @buy_by {
    if @bought_on.has(job) { continue }
    for program in Program.all {
      if @approval_day(program, job) is some(day) and day > date and day > @today {
        unpaid.push((program, job))
      }
    }
  }

  unpaid
}

pub fn counted(
  work: EnteredWork,
  programs: [Program],
  unpaid: [(Program, Job)],
) -> List<(Program, Job)> {
  covered = programs.flat_map(program => program.terms().jobs.map(job => (program, job)))
  covered.filter(pair => work.has(pair.1) and not unpaid.has(pair))
}

// Whether any purchase that the program has yet to be claimed for runs out before she can buy this.
pub fn Diary.is_out_of_reach(self, program: Program, job: Job, counted: [(Program, Job)]) -> Bool {
  days = program.terms().claim_days else return false
  if @bought_on.has(job) { return false }

  var earliest = @today
  for (approver, own) in counted {
    if own == job and @approval_day(approver, job) is some(day) { earliest = max(earliest, day) }
  }

  @bought_on.any((other, day) => {
    counted.has((program, other)) and not @has_claimed(program, other) and earliest - day > days
  })
}

// The purchases and the other claims that are left, and that the program's claim waits for.
pub fn Diary.awaited(
  self,
  program: Program,
  planned: [Job],
  counted: [(Program, Job)],
) -> Set<Step> {
  var awaited = Set<Step>()
  within_reach = planned.filter(job => not @is_out_of_reach(program, job, counted))
  for (other, job) in counted {
    if not within_reach.has(job) or not counted.has((program, job)) { continue }
    if not @bought_on.has(job) { _ = awaited.add(:buy(job)) }

    is_reduced = program.terms().formula is :after_other_aid(_) and Int(other) < Int(program)
    is_left = other.terms().payout != :discount
      and within_reach.any(own => @has_to_claim(other, own, counted))
    if is_reduced and is_left { _ = awaited.add(:collect(other)) }
  }

  awaited
}

// Follows each chain of the steps that are left, out to the deadlines at its end.
pub fn Diary.last_day(
  self,
  step: Step,
  left: [Step],
  planned: [Job],
  counted: [(Program, Job)],
) -> Int? {
  if not left.has(step) { return none }

  var limits = List<Int>(), waiting = List<Step>(), weeks = 0
  for (program, job) in counted {
    terms = program.terms()
    is_approved = @approved_for.get(program) is some(jobs) and jobs.has(job)
    match step {
      :get_quotes => waiting.push(:apply(program))
      :obtain(paper) if terms.papers.has(paper) and not @ordered.has(paper) => {
        waiting.push(:apply(program))
        weeks = paper.weeks
      }
      :apply(own) if own == program => {
        waiting.push(:get_approval(program))
        weeks = terms.approval_weeks else 0
      }
      :get_approval(own) if own == program and not is_approved => waiting.push(:buy(job))
      :collect(own) if own == program and not @has_claimed(program, job) => {
        if @bought_on.get(job) is some(day) and terms.claim_days is some(days) {
          limits.push(day + days)
        }
      }
      else => {}
    }
  }

  for other in left {
    if step is :buy(_) | :collect(_)
        and other is :collect(program)
        and @awaited(program, planned, counted).has(step) {
      waiting.push(other)
    }
  }

  if step is :buy(job) and @buy_by.get(job) is some(date) { limits.push(max(date, @today)) }
  for other in Set.of(waiting) {
    if @last_day(other, left, planned, counted) is some(day) { limits.push(day) }
  }

  (try limits.min()) - 7 * weeks
}

// What her ticks and dates have done to her aid. It's empty if she has done nothing yet.
pub data History {
  unpaid: List<(Program, Job)> = [],  // The jobs that each program has lost, or is too slow for.
  letters: Letters = Map(),
  purchases: Purchases = Map(),
}

// She has bought these, and has no letters or dates.
pub fn after_buying(purchases: Purchases) -> History {
  History { unpaid: lost_by(purchases), purchases }
}

// Every set of programs that she could claim together.
fn choices(household: EnteredHousehold) -> List<List<Program>> {
  given = Question.all.filter_map(question => household.answers.to(question))
  eligible =
    Program.all.filter(program => qualifies(given, program) and not household.left_out.has(program))

  var all = List<List<Program>>()
  for bits in 0..(1 << eligible.size) {
    var chosen = List<Program>()
    for place, program in eligible {
      if ((bits >> place) & 1) == 1 { chosen.push(program) }
    }

    if not clash(chosen, chosen) { all.push(chosen) }
  }

  all
}

pub fn best_total(household: EnteredHousehold, history: History = History {}) -> Int {
  choices(household).map(chosen => total(household.work, chosen, history)).max() else 0
}

// The best total that any answers to her open questions would give.
pub fn most(household: EnteredHousehold, history: History = History {}) -> Int {
  open = Question.all.first_where(question => household.answers.to(question) is none)
    else return best_total(household, history)
  open.choices()
      .map(answer => {
        var later = copy household
        later.answers.give(answer)
        most(later, history)
      })
      .max()
    else panic("a question has no answers")
}

// The firm programs of the three groups to offer. After the best choice, each is the best that
// clashes with those before it, and that gains by each member and would gain by no other.
pub fn groups(household: EnteredHousehold, history: History = History {}) -> List<List<Program>> {
  totals =
    Map.of(choices(household), chosen => (copy chosen, total(household.work, chosen, history)))
  var offered = List<List<Program>>()
  for chosen in totals.keys().sorted_by(chosen => (-totals[chosen], chosen.size)) {
    if offered.size == 3 { break }
    if not offered.all(better => clash(better, chosen)) { continue }

    is_worthwhile = Program.all.all(toggled => {
      neighbor = Program.all.filter(program => chosen.has(program) != (program == toggled))
      other_total = totals.get(neighbor) else return true
      if chosen.has(toggled) { other_total < totals[chosen] } else { other_total <= totals[chosen] }
    })

    if offered.is_empty() or is_worthwhile { offered.push(chosen) }
  }

  offered
}

// The firm total of each of those groups.
pub fn group_totals(household: EnteredHousehold, history: History = History {}) -> List<Int> {
  groups(household, history).map(firm => total(household.work, firm, history))
}

fn clash(ones: [Program], others: [Program]) -> Bool {
  ones.any(one => one.rivals().any(rival => others.has(rival)))
}

fn qualifies(given: [Answer], program: Program) -> Bool {
  accepts = program.terms().accepts
  given.count(answer => accepts.has(answer)) == Set.of(accepts.map(answer => answer.question)).size
}

pub fn total(work: EnteredWork, programs: [Program], history: History = History {}) -> Int {
  aid_by_job(work, programs, history).sum()
}

// The purchases' discounts come out of a program's budget first, whether or not they're planned.
pub fn aid_by_job(work: EnteredWork, programs: [Program], history: History) -> List<Int> {
  var left = Job.all.map(job => Int(work.cost(job)))
  var pools = Pool.all.map(pool => Int(pool.cap))
  for program in programs.sorted_by(program => Int(program)) {
    terms = program.terms()
    var budget = Int(terms.cap)
    if terms.pool is some(pool) { budget = min(budget, pools[Int(pool)]) }
    for _, purchase in history.purchases { budget -= purchase.discounts.get(program) else 0 }

    for job in terms.jobs {
      if history.unpaid.has((program, job)) { continue }
      var wanted = match terms.formula {
        :flat(amount) => Int(amount)
        :of_price(percent) => Int(work.cost(job)) * percent / 100
        :after_other_aid(percent) => left[Int(job)] * percent / 100
      }

      if history.letters.get((program, job)) is some(amount) { wanted = amount }

      shown: Int? = if history.purchases.get(job) is some(purchase) {
        purchase.discounts.get(program)
      } else {
        none
      }

      paid = min(wanted, min(shown else budget, left[Int(job)]))
      if shown is none { budget -= paid }
      left[Int(job)] -= paid
      if terms.pool is some(pool) { pools[Int(pool)] -= paid }
    }
  }

  Job.all.map(job => work.cost(job) - left[Int(job)])
}
