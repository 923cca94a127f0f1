import ./fixtures { applied, work_of }
import ./model { History }
import ./money { Price }

fn amounts(quotes: [(Job, Price)], programs: [Program]) -> List<(Int, Limit?)> {
  Ledger(work_of(quotes), programs).payments.map(payment => (Int(payment.amount), payment.limit))
}

test "a share of the price is rounded down, and stops at the program's cap" {
  expect amounts([(:heat_pump, 9_999)], [:state_heat_pump]) == [(2_499, none)]
  expect amounts([(:heat_pump, 12_000)], [:state_heat_pump]) == [(3_000, none)]
  expect amounts([(:heat_pump, 14_000)], [:state_heat_pump]) == [(3_000, Limit.own_cap)]
}

test "a program's cap covers all of its jobs together" {
  paid = amounts([(:attic, 2_000), (:walls, 5_000), (:sealing, 900)], [:state_insulation])
  expect paid == [(800, none), (1_200, Limit.own_cap), (0, Limit.own_cap)]
}

test "a shared cap cuts the program that pays later" {
  paid = amounts([(:heat_pump, 12_000), (:walls, 5_000)], [:state_heat_pump, :state_insulation])
  expect paid == [(3_000, none), (1_000, Limit.shared_cap(:state))]
}

test "a rebate after other aid counts that aid, whatever order they're listed in" {
  // The town pays 10% of 6,000 - 1,500, and the credit is 30% of 6,000 - 1,500 - 450.
  paid = amounts([(:heat_pump, 6_000)], [:heat_pump_credit, :town_top_up, :state_heat_pump])
  expect paid == [(1_500, none), (450, none), (1_215, none)]
}

test "aid for one job doesn't reduce a rebate for another" {
  paid = amounts([(:heat_pump, 6_000), (:attic, 1_000)], [:state_heat_pump, :insulation_credit])
  expect paid == [(1_500, none), (300, none)]
}

test "flat rebates stop at the cost of their job, even if other work is unpaid" {
  programs: List<Program> = [:brightwater_heat_pump, :furnace_retirement, :mobile_home]
  paid = amounts([(:heat_pump, 2_000), (:walls, 9_000)], programs)
  expect paid == [(1_600, none), (400, Limit.cost_of_job), (0, Limit.cost_of_job)]
}

test "only a discount lowers what's due at the purchase" {
  programs: List<Program> = [:brightwater_instant, :furnace_retirement, :heat_pump_credit]
  ledger = Ledger(work_of([(:heat_pump, 10_000)]), programs)
  expect Payout.all.map(payout => ledger.paid_as(payout)) == [750, 1_200, 2_000]
  expect (ledger.total(), ledger.due_at_purchase(), ledger.left_to_pay()) == (3_950, 9_250, 6_050)
}

test "the largest prices reach each cap, and the smallest are paid no more than they cost" {
  programs: List<Program> = [:weatherization, :furnace_retirement, :heat_pump_credit]
  expect amounts([(:attic, 999_999), (:heat_pump, 999_999)], programs)
    == [(6_000, Limit.own_cap), (1_200, none), (2_000, Limit.own_cap)]
  expect amounts([(:attic, 1), (:heat_pump, 1)], programs)
    == [(1, none), (1, Limit.cost_of_job), (0, none)]
}

test "any programs, listed in any order, pay what the model does" (
  seed: u32,
  programs: List<Program>,
) {
  entered = model.random_household(seed)
  expect Ledger(applied(entered).work, programs).total()
    == model.total(entered.work, Program.all.filter(program => programs.has(program)))
}

test "a lost job uses none of its program's own cap, nor of a shared one" {
  history = History { unpaid: [(:state_insulation, :attic), (:state_heat_pump, :heat_pump)] }
  work = work_of([(:attic, 5_000), (:walls, 5_000), (:panel, 2_000), (:heat_pump, 12_000)], history)
  ledger = Ledger(work, [:state_heat_pump, :state_insulation, :state_wiring])
  expect ledger.payments.map(payment => (Int(payment.amount), payment.limit))
    == [(0, Limit.lost(:bought_first)), (0, Limit.lost(:bought_first)), (2_000, none), (800, none)]
}

test "a job that was bought first has that reason only if there was an offer to lose" {
  history = History { unpaid: [(:state_heat_pump, :heat_pump)] }
  cases: List<(Price, Limit?)> = [(3, none), (4, Limit.lost(:bought_first))]
  for (price, limit) in cases {
    [payment] = Ledger(work_of([(:heat_pump, price)], history), [:state_heat_pump]).payments
      else panic("not one")
    expect (payment.amount, payment.limit) == (0, limit)
  }
}

// The state approves this amount for a heat pump that costs 6,000, in place of 1,500.
fn paid_if_approved_at(amount: Price, programs: [Program]) -> List<(Int, Limit?)> {
  letters = Map.of([amount], it => ((Program.state_heat_pump, Job.heat_pump), it))
  work = work_of([(:heat_pump, 6_000), (:panel, 2_000)], History { letters })
  Ledger(work, programs).payments.map(payment => (Int(payment.amount), payment.limit))
}

test "an approved amount replaces the estimate, lower or higher, and later programs follow" {
  programs: List<Program> = [:state_heat_pump, :town_top_up]
  expect paid_if_approved_at(1_000, programs) == [(1_000, none), (500, none), (200, none)]
  expect paid_if_approved_at(2_500, programs) == [(2_500, none), (350, none), (200, none)]
}

test "an approved amount stops at its program's cap, and at the job's cost" {
  expect paid_if_approved_at(999_999, [:state_heat_pump]) == [(3_000, Limit.own_cap)]

  // Clean Heat Assist pays first, and leaves 1,800 of the heat pump.
  expect paid_if_approved_at(2_500, [:clean_heat, :state_heat_pump])[2]
    == (1_800, Limit.cost_of_job)
}

test "an approved amount stops at a shared cap, and isn't paid for a lost job" {
  letters = Map.of(Job.all, job => ((Program.state_insulation, job), Price(1_500)))
  history = History { unpaid: [(:state_insulation, :attic)], letters }
  work = work_of([(:attic, 5_000), (:walls, 2_000), (:heat_pump, 12_000)], history)
  ledger = Ledger(work, [:state_heat_pump, :state_insulation])
  expect ledger.payments.map(payment => (Int(payment.amount), payment.limit))
    == [(3_000, none), (0, Limit.lost(:bought_first)), (1_000, Limit.shared_cap(:state))]
}
