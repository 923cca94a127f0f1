import test_tabs { css }
import ./navigation { Screen }
import ./views/helpers { open_older_house }

with test_tabs

test "every screen fits a phone" {
  set_time_limit(120s)
  tab = open_older_house()
  tab.resize(360, 740)
  for screen in Screen.all {
    tab.click(screen.label)
    expect not tab.overflows_horizontally(css("html"))
  }
}

test "random use never breaks the page" {
  set_time_limit(5m)
  tab = open_older_house()
  for screen in Screen.all.reversed() {
    tab.visit("/?screen={screen.name}")
    tab.run_random_steps(30)
  }
}
