// All that the householder has entered, which is saved in her browser, and what follows from it.
import json { Json }
import storage
import ./rules/answers { Answer, Question }
import ./rules/catalog { Program }
import ./rules/checklist { Step }
import ./rules/choice { Choice }
import ./rules/days { RecentDay }
import ./rules/deadlines
import ./rules/entered { EnteredHousehold }
import ./rules/examples { Example }
import ./rules/group { Group }
import ./rules/job { Job }
import ./rules/locks
import ./rules/money { Price }
import ./rules/progress { Progress }
import ./rules/schedule { Schedule }
import ./rules/search
import ./today

data Saved {
  household: EnteredHousehold = EnteredHousehold {},
  // A group is remembered by its firm and possible programs, since its rank can change.
  choice: List<Program>? = none,
  hoped_for: List<Program> = [],
  progress: Progress = Progress(),
}

Saved is Json

fn Saved.choose(edit self, group: Group) {
  @choice = group.firm
  @hoped_for = group.possible
}

live store = storage.slot("rebate-finder", Saved {})

pub live entered = @store.value.household
pub live progress = @store.value.progress
pub live schedule = Schedule { progress: @progress, today: today.day }

// Every total and status comes from this, which has her ticks and dates applied.
pub live home = @schedule.household(@entered)
pub live has_work = not @home.work.jobs().is_empty()
pub live groups = search.best_groups(@home)
pub live has_aid = not @groups[0].programs().is_empty()

// The best firm total that she'd have with no "Buy by" dates.
pub live unhurried_total = if @home.work.has_slow_aid() {
  search.best_groups(@home.unhurried())[0].firm_total()
} else {
  @groups[0].firm_total()
}

live choice = @store.value.choice.map(firm => Choice { firm, possible: @store.value.hoped_for })
pub live chosen_rank = @choice?.rank_in(@groups) else 0
pub live chosen = @groups[@chosen_rank]
pub live has_choice_changed = @choice is some(choice) and not choice.is_still(@chosen)
pub live plan = @chosen.checklist()
pub live last_days = deadlines.last_days(@schedule, @plan)

pub live has_own_entries = @store.value != Saved {}
  and Example.all.all(example => @store.value != Saved { household: example.household() })

// The screens start afresh whenever this changes, so that they keep nothing of the last household.
pub var fresh_starts = 0

pub fn start_with(household: EnteredHousehold) {
  @store.set(Saved { household })
  @fresh_starts += 1
}

pub fn set_planned(job: Job, is_planned: Bool) {
  @store.change(saved => saved.household.work.set_planned(job, is_planned))
}

pub fn set_price(job: Job, price: Price) {
  @store.change(saved => saved.household.work.set_price(job, price))
}

pub fn set_buy_by(job: Job, day: RecentDay?) {
  @store.change(saved => saved.household.work.set_buy_by(job, day))
}

pub fn give_answer(answer: Answer) { @store.change(saved => saved.household.answers.give(answer)) }

pub fn withdraw_answer(question: Question) {
  @store.change(saved => saved.household.answers.withdraw(question))
}

pub fn leave_out(program: Program) {
  _ = @store.change(saved => saved.household.left_out.add(program))
}

pub fn bring_back(program: Program) {
  _ = @store.change(saved => saved.household.left_out.swap_remove(program))
}

pub fn choose(rank: Int) {
  group = @groups[rank]
  @store.change(saved => saved.choose(group))
}

// A tick also settles her choice, so that a new price can't quietly switch the list under her.
pub fn set_done(step: Step, is_done: Bool) {
  (shown, group) = (@plan, @chosen)
  today.refresh()
  day = today.day
  @store.change(saved => {
    saved.choose(group)
    if is_done {
      locks.tick(edit saved.progress, step, shown, day)
    } else {
      saved.progress.untick(step)
    }
  })
}

// Returns false if the date is refused.
pub fn set_date(step: Step, day: RecentDay?) -> Bool {
  latest = today.day
  @store.change(saved => saved.progress.set_date(step, day, latest))
}

pub fn set_amount(program: Program, job: Job, amount: Price?) {
  @store.change(saved => saved.progress.set_amount(program, job, amount))
}

// This is for a purchase that's in no checklist, so it leaves her choice alone.
pub fn untick_purchase(job: Job) { @store.change(saved => saved.progress.untick(:buy(job))) }
