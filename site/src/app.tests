import test_tabs { css, open_tab }
import ./navigation { Screen }
import ./rules/fixtures { applied }
import ./rules/locks
import ./rules/model
import ./rules/money { dollars }
import ./rules/progress { Progress }
import ./rules/schedule { Schedule }
import ./rules/search
import ./views/helpers { open_older_house }
import ./views/saves { save_of, write_save }

with test_tabs

test "every screen fits a phone" {
  set_time_limit(120s)
  tab = open_older_house()
  tab.resize(360, 740)
  for screen in Screen.all {
    tab.click(screen.label)
    expect not tab.overflows_horizontally(css("html"))
  }
}

test "random use never breaks the page" {
  set_time_limit(5m)
  tab = open_older_house()
  for screen in Screen.all.reversed() {
    tab.visit("/?screen={screen.name}")
    tab.run_random_steps(30)
  }
}

test "any household sees the model's totals, and each group's own approvals before its purchases" (
  seed: u32,
) {
  set_time_limit(5m)
  household = model.random_household(seed)
  groups = search.best_groups(applied(household)).filter(group => not group.programs().is_empty())
  tab = open_tab("/?screen=compare")
  write_save(tab, save_of(household))

  totals = model.group_totals(household).map(total => dollars(total))
  expect tab.texts(css("article .figure")) == totals[..groups.size]

  for rank, group in groups {
    tab.click(css("#group-{rank + 1} footer button"))
    expect tab.texts(css(".figure")) == [totals[rank]]

    steps = tab.texts(css(".step"))
    first_purchase = steps.find_where(step => step.starts_with("Buy ")) else panic("no purchase")
    approvals = steps[..first_purchase].filter_map(
      step => step.strip_prefix("Get approval for ").map(title => "{title}")
    )
    needed = group.programs().filter(program => program.terms().approval_weeks is not none)
    expect approvals.sorted() == needed.map(program => program.title()).sorted()
    for job in household.work.jobs() {
      expect tab.is_disabled("Buy the {job.noun}") == needed.any(program => program.covers(job))
    }

    tab.click("Compare")
  }
}

test "whatever she has done in one group, the others warn of just the programs that clash with it" (
  seed: u32,
  steps_done: u8,
) {
  set_time_limit(5m)
  household = model.random_household(seed)
  groups = search.best_groups(applied(household))
  if groups.size == 1 { return }

  first = groups[seed % groups.size].checklist()
  done = first.steps[..first.steps.size - steps_done % first.steps.size]
  var progress = Progress()
  for step in done { locks.tick(edit progress, step, first, 0) }

  tab = open_tab("/?screen=compare")
  write_save(tab, save_of(household, progress))

  for rank, group in search.best_groups(Schedule { progress, today: 0 }.household(household)) {
    tab.click(css("#group-{rank + 1} footer button"))
    clashing = group.programs().filter(program => {
      program.rivals().any(rival => {
        done.has(:apply(rival))
          or done.has(:collect(rival))
          or first.discounts.any(off => off.program == rival and done.has(:buy(off.job)))
      })
    })

    warned = tab.texts(css(".clash")).map(text => "{text.cut_text(" can't be").0}")
    expect warned == clashing.map(program => program.title())
    tab.click("Compare")
  }
}

test "saved data that breaks a rule is set aside" {
  tab = open_tab("/")
  write_save(tab, `{"household":{"work":{"planned":["panel"],"prices":[]}}}`)
  expect tab.is_checked("Electrical panel")

  write_save(
    tab,
    each(
      `{"household":{"work":{"planned":["panel"],"prices":[["panel",-5]]}}}`,
      `{"household":{"work":{"planned":["panel"],"prices":[]},"answers":{"given":[["tax","owner"]]}}}`,
    ),
  )
  tab.reload()
  expect tab.is_visible("What could you get back?") and not tab.is_checked("Electrical panel")
}
