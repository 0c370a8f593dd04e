// Today's date where the reader is. It moves on at midnight in a tab that's left open.
import locale
import tab
import ./rules/days { Day }

pub var day: Day = read_clock()

// A sleeping phone runs no timers, so the clock is read as soon as the tab is looked at.
task follow_the_clock {
  run while tab.visible

  loop {
    @day = read_clock()
    await sleep(1m)
  }
}

// A device whose clock was never set still gets a page.
fn read_clock() -> Day {
  date = locale.local_date(Clock.now()) else return days.first_day
  date.day_number().clamp(days.first_day, days.last_day)
}
