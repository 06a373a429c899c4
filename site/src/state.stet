// What the screens show: the programme, and today's date. The files in state/ change and save it.
import storage
import ./state/calendar
import ./state/saving
import ./state/unread

pub live whole = saving.shown
pub live festival = saving.shown.festival
pub live sections = saving.shown.sections
pub live films = saving.shown.films
pub live today = calendar.today

live other_tabs = storage.watch(saving.store_key, on.outside_change: hear_other_tab())

// It's by catching up that a tab finds out whether it can read what's saved, so that comes first.
fn hear_other_tab() {
  saving.catch_up()
  unread.look_again()
}
