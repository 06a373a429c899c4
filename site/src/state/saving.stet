// Saves the programme in the browser, and follows what other tabs save.
import storage
import ../rules/programme { Programme, read }
import ../sample
import ./calendar
import ./history

pub const store_key = "programme"

// This stays as it was when the page opened, so that the sample's dates don't move at midnight.
var starting_sample = sample.as_of(calendar.today)

// Once a save has failed, the slot keeps its own value and hears no other tab. Its `change` then
// saves only over the text that it started from, whereas `set` writes over anything.
live store = storage.slot(
  store_key,
  @starting_sample,
  from_text: read,
  area: :unsent,
  shows_notice: false,
  on.outside_change: history.forget(),
)

// The programme in this tab, whether or not it has been saved.
pub live shown = @store.value

// What was saved when this tab last looked.
var last_seen = saved_text()
live last_saved = read(@last_seen else "")

// A save can fail with nothing to lose, as when every change has been undone.
pub live is_unsaved = @store.has_failed and @store.value != (@last_saved else @starting_sample)

fn saved_text() -> Text? { Storage.get(:unsent, store_key) }

// Takes notice of another tab's save, which the slot may not have heard of.
pub fn catch_up() {
  @store.read_again()
  found = saved_text()
  if found == @last_seen { return }
  was_unsaved = @is_unsaved
  @last_seen = found
  if found is not none { history.forget() }

  // A tab with no work of its own to keep follows the others again.
  if @store.has_failed and not (was_unsaved and @is_unsaved) and @last_saved is some(programme) {
    start_from(programme)
  }
}

// This writes over whatever is saved, so it's only for when that loses nothing.
fn start_from(programme: Programme) {
  @store.set(programme)
  @last_seen = saved_text()
}

// Every change goes through here, so that none erases another tab's work. Returns the programme as
// it was before.
pub fn save<E>(make_change: pure fn(edit Programme) fails E) -> Programme {
  catch_up()

  // The text that the slot started from may have gone, and left nothing that this tab would erase.
  if @store.has_failed and (@last_seen is none or @last_saved == @store.value) {
    start_from(copy @store.value)
  }

  before = @store.change(programme => {
    earlier = copy programme
    make_change(edit programme)
    earlier
  })

  @last_seen = saved_text()
  before
}

// Saves any unsaved work, if it now can. The slot writes all that it holds at each change, so an
// empty one is enough.
pub fn try_again() {
  if @is_unsaved {
    _ = save(_ => {})
  }
}

pub fn is_saved_text_unreadable() -> Bool {
  // After a failed save, the slot may mean a text that another tab has since replaced.
  @store.is_unreadable and read(saved_text() else "") is none
}
