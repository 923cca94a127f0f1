// What several tests start from.
import ./answers { Answer, Answers }
import ./catalog { Program }
import ./days { Day, day_name }
import ./entered { EnteredHousehold, EnteredWork }
import ./household { Household }
import ./job { Job }
import ./model { History }
import ./money { Price }
import ./purchase { Loss }
import ./work { Work }

// Today, in every test that has dates.
pub const january_11: Day = 20_829

// Stands in for `Schedule.household`, so that a test can say what's lost and approved with no
// ticks. Each unpaid job counts as bought first.
pub fn applied(entered: EnteredHousehold, history: History = History {}) -> Household {
  lost = Map.of(Job.all, job => {
    programs = Program.all.filter(program => history.unpaid.has((program, job)))
    (job, Map.of(programs, program => (program, Loss.bought_first)))
  })

  work = Work {
    entered: entered.work,
    lost,
    too_slow: Map(),
    approved: history.letters,
    invoices: Map(),
  }

  Household { answers: entered.answers, work, left_out: entered.left_out }
}

pub fn work_of(quotes: [(Job, Price)], history: History = History {}) -> Work {
  applied(EnteredHousehold { work: EnteredWork.of(quotes) }, history).work
}

pub fn household_of(answers: [Answer], work: Work) -> Household {
  Household { answers: Answers.of(answers), work, left_out: Set() }
}

expect day_name(january_11) == "January 11, 2027"
