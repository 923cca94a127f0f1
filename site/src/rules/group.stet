// A group is some programs that one household can claim together.
import ./answers { Question }
import ./catalog { Program }
import ./checklist { Checklist }
import ./household { Household, allows }
import ./ledger { Ledger, Payment, aid_in, is_total_aid }

pub type Group {
  pub readonly household: Household,
  pub readonly firm: List<Program>,
  pub readonly possible: List<Program>,
  pub readonly firm_aid: Ledger,
}
  // Programs that exclude each other never appear in one group, even as possibilities.
  claim are_compatible(@firm + @possible)
  claim every program in @firm { @household.status(program) == :eligible }
  claim every program in @possible { @household.status(program) == :possible }
  // No two possible programs need different answers to one question.
  claim have_answers_in_common(@possible)
  // The firm total is for this household's work, and has nothing from a possible program.
  claim identical(@firm_aid.work, @household.work)
  claim every payment in @firm_aid.payments { @firm.has(payment.program) }
  claim @firm_aid.is_paid_by(@firm)

pub spec fn are_compatible(programs: [Program]) -> Bool {
  every one in programs {
    every other in programs { not one.excludes(other) }
  }
}

pub spec fn have_answers_in_common(programs: [Program]) -> Bool {
  every question: Question {
    any answer in question.choices() {
      every program in programs { allows(program, answer) }
    }
  }
}

// The harm to avoid is that she counts on money which hangs on something she never told us.
pub proof fn no_firm_dollar_is_a_guess(group: Group) {
  claim every payment in group.firm_aid.payments {
    every wanted in payment.program.terms().accepts {
      group.household.answers.to(wanted.question) is some(given)
        and payment.program.terms().accepts.has(given)
    }
  }
}

pub fn Group.new(household: Household, firm: [Program]) -> Group {
  proved require are_compatible(firm)
  proved require every program in firm { household.status(program) == :eligible }
  claim identical(result.household, household) and result.firm == firm
  claim if household.aid_from(firm) returns total { aid_in(result.firm_aid.payments) == total }

  // The harm to avoid is that she applies and waits for a possible program that gains her nothing.
  claim every program in result.possible {
    others = result.programs().filter(other => other != program)
    if household.aid_from(others) returns without
        and household.aid_from(result.programs()) returns total {
      without < total
    }
  }

  var possible = possible_extras(household, firm)
  while first_useless(household, firm, possible) is some(useless) {
    decreases possible.size

    possible = possible.filter(program => program != useless)
  }

  Group { household, firm, possible, firm_aid: Ledger(household.work, firm) }
}

// Picks the possible programs to go with the firm ones, taking whichever adds most until none
// adds anything.
fn possible_extras(household: Household, firm: [Program]) -> List<Program> {
  proved require are_compatible(firm)
  claim are_compatible(firm + result) and have_answers_in_common(result)
  claim every program in result { household.status(program) == :possible }

  var extras = List<Program>()
  loop {
    decreases Program.all.size - extras.size

    // No program joins twice, so there can't be more extras than programs.
    proof pigeonhole(extras, program => program, Program.all)
    extras.push(next_extra(household, firm, extras) else break)
  }

  extras
}

fn next_extra(household: Household, firm: [Program], extras: [Program]) -> Program? {
  claim if result is some(program) {
    not extras.has(program) and have_answers_in_common(extras + [program])
  }

  members = firm + extras
  joiners = household.programs(:possible).filter(program => {
    not extras.has(program)
      and can_join(program, members)
      and could_all_qualify(plus(extras, program))
  })

  best = try joiners.max_by(program => household.aid_from(plus(members, program)))
  if adds_aid(household, members, best) { best } else { none }
}

// One that joined early may add nothing once others have, or only use up a cap that they share.
fn first_useless(household: Household, firm: [Program], extras: [Program]) -> Program? {
  members = in_order(firm, extras)
  extras.first_where(program => {
    household.aid_from(members.filter(other => other != program)) >= household.aid_from(members)
  })
}

pub fn adds_aid(household: Household, members: [Program], program: Program) -> Bool {
  household.aid_from(plus(members, program)) > household.aid_from(members)
}

pub fn plus(members: [Program], program: Program) -> List<Program> { members + [program] }

pub fn can_join(program: Program, members: [Program]) -> Bool {
  members.all(member => not member.excludes(program))
}

// Nobody is a customer of both suppliers, so their rebates mustn't be added up as one hope.
pub fn could_all_qualify(programs: [Program]) -> Bool {
  claim result == have_answers_in_common(programs)

  Question.all.all(question => {
    question.choices().any(answer => programs.all(program => allows(program, answer)))
  })
}

pub fn Group.firm_total(self) -> Int {
  claim result == aid_in(@firm_aid.payments)
  claim is_total_aid(result, @household.work, @firm)
  claim 0 <= result <= @household.work.total_cost()

  @firm_aid.total()
}

// What the group would pay if all of its possible programs came through.
pub fn Group.hoped_total(self) -> Int {
  claim is_total_aid(result, @household.work, @programs())
  claim 0 <= result <= @household.work.total_cost()

  @household.aid_from(@programs())
}

pub fn Group.programs(self) -> List<Program> {
  claim every program: Program {
    result.has(program) == (@firm.has(program) or @possible.has(program))
  }

  in_order(@firm, @possible)
}

fn in_order(firm: [Program], possible: [Program]) -> List<Program> {
  Program.all.filter(program => firm.has(program) or possible.has(program))
}

pub fn Group.checklist(self) -> Checklist {
  claim identical(result.work, @household.work)

  // A possible program's approval is here too, since buying first would lose it.
  claim every program in @firm + @possible {
    if program.terms().approval_weeks is not none { result.steps.has(:get_approval(program)) }
  }

  claim every program in @firm + @possible {
    program.terms().payout == :discount or result.steps.has(:collect(program))
  }

  // She's never sent to apply to, or claim from, a program of another group.
  claim every step in result.steps {
    if step is :apply(program) | :get_approval(program) | :collect(program) {
      (@firm + @possible).has(program)
    }
  }

  // Her invoices name just the firm discounts that lower them.
  claim every payment: Payment {
    result.discounts.has(payment)
      == (@firm_aid.payments.has(payment)
        and payment.amount > 0
        and payment.program.terms().payout == :discount)
  }

  discounts = @firm_aid.payments.filter(
    payment => payment.amount > 0 and payment.program.terms().payout == :discount
  )
  Checklist(@household.work, @programs(), discounts)
}
