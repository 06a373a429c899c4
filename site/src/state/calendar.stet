// Today's date where the programmer is, which moves on if the page is left open.
import locale
import ../rules/days { Day }

pub var today = current_day()

fn current_day() -> Day {
  date = locale.local_date(Clock.now()) else panic("the device has no date")
  days.of(date) else panic("the device's clock is before 1880")
}

task follow_the_date {
  loop {
    await sleep(1m)
    @today = current_day()
  }
}
