// All that the householder has entered, which is saved in her browser, and what follows from it.
import json { Json }
import storage
import ./rules/answers { Answer, Question }
import ./rules/household { Household }
import ./rules/money { Price }
import ./rules/search
import ./rules/work { Job }

data Saved { household: Household = Household {} }

Saved is Json

live store = storage.slot("rebate-finder", Saved {})

pub live home = @store.value.household
pub live has_work = not @home.work.jobs().is_empty()
pub live groups = search.best_groups(@home)

pub fn set_planned(job: Job, is_planned: Bool) {
  @store.change(saved => saved.household.work.set_planned(job, is_planned))
}

pub fn set_price(job: Job, price: Price) {
  @store.change(saved => saved.household.work.set_price(job, price))
}

pub fn give_answer(answer: Answer) { @store.change(saved => saved.household.answers.give(answer)) }

pub fn withdraw_answer(question: Question) {
  @store.change(saved => saved.household.answers.withdraw(question))
}
