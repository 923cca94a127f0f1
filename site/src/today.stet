// Her device's date, which moves on while the page stays open.
import locale
import ./rules/days { Day }

pub var day = device_day()

fn device_day() -> Day {
  date = locale.local_date(Clock.now()) else panic("the device's time zone is unknown")
  Day(date.day_number())
}

pub fn refresh() { @day = device_day() }

// One long wait for midnight would run late if the device slept, or its clock or zone changed.
task look_each_minute {
  loop {
    await sleep(1m - Duration.from_ms(Clock.now().ms().floor_mod(60_000)))
    refresh()
  }
}

task look_when_she_returns {
  loop {
    await Window.wait_for(["visibilitychange", "focus"])
    refresh()
  }
}
