// The questions about a household, and what it has answered so far.
import json { Json }

pub table Question | topic: Str             | prompt: Str {
  tenure           | "Ownership"            | "Do you own your home or rent it?"
  home             | "Kind of home"         | "What kind of home is it?"
  built            | "Year built"           | "When was it built?"
  place            | "Location"             | "Where in Larch County is it?"
  fuel             | "Heating fuel"         | "What heats it today?"
  supplier         | "Electricity supplier" | "Who sends your electric bill?"
  income           | "Household income"     | "What is your household's yearly income?"
  age              | "Oldest resident"      | "How old is the oldest person living there?"
  tax              | "Tax return"           | "Do you file a national tax return?"
  installer        | "Installer"            | "Is your installer state certified?"
  model            | "Heat pump model"      | "Which kind of heat pump will you buy?"
}

pub table Answer | question: Question | label: Str {
  owner          | :tenure            | "Own"
  renter         | :tenure            | "Rent"
  house          | :home              | "House"
  apartment      | :home              | "Apartment"
  mobile_home    | :home              | "Mobile home"
  before_1980    | :built             | "Before 1980"
  from_1980      | :built             | "1980 to 2009"
  from_2010      | :built             | "2010 or later"
  in_town        | :place             | "In Millbrook"
  out_of_town    | :place             | "Outside Millbrook"
  gas            | :fuel              | "Gas"
  oil            | :fuel              | "Oil"
  electricity    | :fuel              | "Electricity"
  brightwater    | :supplier          | "Brightwater Electric"
  coop           | :supplier          | "Valley Co-op"
  low_income     | :income            | "Under $50,000"
  middle_income  | :income            | "$50,000 to $110,000"
  high_income    | :income            | "Over $110,000"
  under_65       | :age               | "Under 65"
  senior         | :age               | "65 or older"
  filer          | :tax               | "File a return"
  non_filer      | :tax               | "Don't file"
  certified      | :installer         | "Certified"
  uncertified    | :installer         | "Not certified"
  cold_climate   | :model             | "Cold-climate"
  standard       | :model             | "Standard"
}

pub fn Question.choices(self) -> List<Answer> {
  claim every answer: Answer { result.has(answer) == (answer.question == self) }

  Answer.all.filter(answer => answer.question == self)
}

// A question that isn't here is unanswered. There is no default answer.
pub type Answers { given: Map<Question, Answer> = Map() }
  claim every question, answer in @given { answer.question == question }

pub Answers is Json

pub fn Answers.of(answers: [Answer]) -> Answers {
  var all = Answers {}
  for answer in answers { all.give(answer) }

  all
}

pub fn Answers.to(self, question: Question) -> Answer? {
  claim if result is some(answer) { answer.question == question }

  @given.get(question)
}

pub fn Answers.give(edit self, answer: Answer) {
  claim @to(answer.question) == answer
  claim every other: Question {
    other == answer.question or @to(other) == (old self).to(other)
  }

  @given[answer.question] = answer
}

pub fn Answers.withdraw(edit self, question: Question) {
  claim @to(question) is none
  claim every other: Question { other == question or @to(other) == (old self).to(other) }

  _ = @given.swap_remove(question)
}

test "a second answer replaces the first, and can be withdrawn" {
  var answers = Answers.of([:owner, :gas, :renter])
  expect answers.to(:tenure) == Answer.renter
  answers.withdraw(:tenure)
  expect answers.to(:tenure) is none
  expect answers.to(:fuel) == Answer.gas
}

expect Question.all.all(question => question.choices().size >= 2)
