// The programme, which is saved in the browser. Views change it only by the functions here.
import locale
import storage
import ./rules/days { Day }
import ./sample

pub var today = current_day()

// This stays as it was when the page opened, so that the sample's dates don't move at midnight.
var starting_sample = sample.as_of(current_day())

live store = storage.slot("programme", @starting_sample, area: :unsent)

pub live festival = @store.value.festival
pub live sections = @store.value.sections
pub live films = @store.value.films

fn current_day() -> Day {
  date = locale.local_date(Clock.now()) else panic("the device has no date")
  days.of(date) else panic("the device's clock is before 1880")
}

task follow_the_date {
  loop {
    await sleep(1m)
    @today = current_day()
  }
}
