import ./fixtures { work_of }
import ./model { History }

test "papers come first, then applications, approvals, purchases and claims" {
  work = work_of([(:heat_pump, 9_000), (:attic, 2_000)])
  programs: List<Program> = [
    :heat_pump_credit, :furnace_retirement, :deep_retrofit, :brightwater_instant,
  ]
  expect Checklist(work, programs).steps == [
    :get_quotes,
    :obtain(:assessment),
    :apply(:deep_retrofit),
    :apply(:furnace_retirement),
    :get_approval(:furnace_retirement),
    :get_approval(:deep_retrofit),
    :buy(:attic),
    :buy(:heat_pump),
    :collect(:furnace_retirement),
    :collect(:deep_retrofit),
    :collect(:heat_pump_credit),
  ]
}

test "each step waits for just those that it depends on" {
  work = work_of([(:heat_pump, 9_000), (:attic, 2_000)])
  steps = Checklist(work, [:state_heat_pump, :gas_insulation, :town_top_up]).steps
  cases: List<(Step, List<Step>)> = [
    (:obtain(:assessment), []),
    (:apply(:state_heat_pump), [:get_quotes]),
    (:apply(:gas_insulation), [:get_quotes, :obtain(:assessment)]),
    (:get_approval(:town_top_up), [:apply(:town_top_up)]),
    (:buy(:attic), [:get_approval(:gas_insulation), :get_approval(:town_top_up)]),
    (:buy(:heat_pump), [:get_approval(:town_top_up), :get_approval(:state_heat_pump)]),
    (:collect(:state_heat_pump), [:buy(:heat_pump)]),
    (
      :collect(:town_top_up),
      [:buy(:attic), :buy(:heat_pump), :collect(:gas_insulation), :collect(:state_heat_pump)],
    ),
  ]

  for (step, awaited) in cases {
    expect steps.filter(other => step.waits_for(other, work)) == awaited
  }
}

test "nothing waits on account of a job that its program has lost" {
  history = History { unpaid: [(:town_top_up, :heat_pump), (:gas_insulation, :attic)] }
  work = work_of([(:heat_pump, 9_000), (:attic, 2_000)], history)
  steps = Checklist(work, [:state_heat_pump, :gas_insulation, :town_top_up]).steps
  expect steps.filter(other => Step.buy(:heat_pump).waits_for(other, work))
    == [:get_approval(:state_heat_pump)]
  expect steps.filter(other => Step.collect(:town_top_up).waits_for(other, work)) == [:buy(:attic)]
}

test "no step is listed twice" {
  steps = Checklist(work_of(Job.all.map(job => (job, job.typical_price))), Program.all).steps
  expect Set.of(steps).size == steps.size
}

test "a paper that two programs ask for is only obtained once" {
  checklist = Checklist(work_of([(:attic, 2_000)]), [:state_insulation, :gas_insulation])
  expect checklist.steps.filter(step => step is :obtain(_)) == [:obtain(:assessment)]
}

test "a claim waits only for aid that reduces it" {
  (seniors, coop) = (Step.collect(:warm_seniors), Step.collect(:coop_heat))
  heat_pump = work_of([(:heat_pump, 9_000)])
  expect seniors.waits_for(coop, heat_pump)
  expect not seniors.waits_for(coop, work_of([(:attic, 900), (:water_heater, 3_000)]))
  expect not coop.waits_for(:collect(:state_heat_pump), heat_pump)
}

test "a claim never comes after one with a later deadline" (programs: List<Program>) {
  days = Checklist(work_of([]), programs).steps.filter_map(step => {
    if step is :collect(program) { program.terms().claim_days } else { none }
  })

  expect days == days.sorted()
}
