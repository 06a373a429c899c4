// Saves the programme in the browser, and follows what other tabs save. tab_states.stet says when a
// tab may do each.
import storage
import ../rules/programme { Programme, read }
import ../sample
import ./calendar
import ./history
import ./tab_states { Stored, TabState }

pub const store_key = "programme"

// This stays as it was when the page opened, so that the sample's dates don't move at midnight.
var starting_sample = sample.as_of(calendar.today)

live store = storage.slot(
  store_key,
  @starting_sample,
  from_text: read,
  area: :unsent,
  shows_notice: false,
  on.outside_change: history.forget(),
)

// The programme in this tab, whether or not it has been saved.
pub live shown = @store.value

// What was saved when this tab last looked.
var last_seen = saved_text()
live stored = contents_of(@last_seen)

live tab_state = if @store.has_failed {
  tab_states.after_failed_save(@shown, @stored, @starting_sample)
} else {
  TabState.following
}

pub live is_unsaved = @tab_state.is_unsaved

fn saved_text() -> Text? { Storage.get(:unsent, store_key) }

fn contents_of(text: Text?) -> Stored {
  found = text else return :nothing
  :readable(read(found) else return :unreadable)
}

// Takes notice of another tab's save, which the slot may not have heard of.
pub fn catch_up() {
  @store.read_again()
  found = saved_text()
  if found == @last_seen { return }
  before = @tab_state
  @last_seen = found
  if found is not none { history.forget() }
  if tab_states.follows_again(before, @tab_state) and @stored is :readable(programme) {
    overwrite(programme)
  }
}

// This writes over whatever is saved, so it's only for when that loses nothing. If it works, the
// tab is following again.
fn overwrite(programme: Programme) {
  @store.set(programme)
  @last_seen = saved_text()
}

// Every change goes through here, so that none erases another tab's work. Returns the programme as
// it was before.
pub fn save<E>(make_change: pure fn(edit Programme) fails E) -> Programme {
  catch_up()
  if @tab_state.may_overwrite { overwrite(copy @shown) }
  before = @store.change(programme => {
    earlier = copy programme
    make_change(edit programme)
    earlier
  })

  @last_seen = saved_text()
  before
}

// Saves any unsaved work, if it now can. The slot writes all that it holds at each change, so an
// empty one is enough.
pub fn try_again() {
  if @is_unsaved {
    _ = save(_ => {})
  }
}

// Unless the tab is following, its slot may mean a text that another tab has since replaced. So the
// slot's word only says when it's worth reading the text again.
pub fn is_saved_text_unreadable() -> Bool {
  @store.is_unreadable and read(saved_text() else "") is none
}
