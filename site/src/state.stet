// The programme, which is saved in the browser. Views change it only by the functions here.
import locale
import storage
import extra/sortable
import extra/undo
import widgets/toasts
import ./rules/answers { Meaning, Question }
import ./rules/days { Day }
import ./rules/festival { Festival }
import ./rules/film { Film }
import ./rules/merge
import ./rules/names { Name }
import ./rules/programme { Programme, read }
import ./rules/screening { Counting, Screening }
import ./rules/section { Condition, Rule, Section }
import ./sample

const store_key = "programme"

// Before the slot saves over a text that it can't read, it copies that to a key which starts so.
const set_aside = "{store_key}.unread"

pub var today = current_day()

// This stays as it was when the page opened, so that the sample's dates don't move at midnight.
var starting_sample = sample.as_of(current_day())

var history = undo.History<Programme>.new(max_steps: 100)

// Once a save has failed, the slot keeps its own value and hears no other tab. Its `change` then
// saves only over the text that it started from, whereas `set` writes over anything.
live store = storage.slot(
  store_key,
  @starting_sample,
  from_text: read,
  area: :unsent,
  shows_notice: false,
  on.outside_change: forget_history(),
)

// What was saved when this tab last looked.
var last_seen = saved_text()
live last_saved = read(@last_seen else "")

// A save can fail with nothing to lose, as when every change has been undone.
pub live is_unsaved = @store.has_failed and @store.value != (@last_saved else @starting_sample)

// Each saved text that couldn't be read, and hasn't been dismissed.
pub var unread = unread_texts()

live other_tabs = storage.watch(store_key, on.outside_change: look_for_unread())

pub live whole = @store.value
pub live festival = @store.value.festival
pub live sections = @store.value.sections
pub live films = @store.value.films
pub live can_undo = @history.can_undo()
pub live can_redo = @history.can_redo()

fn current_day() -> Day {
  date = locale.local_date(Clock.now()) else panic("the device has no date")
  days.of(date) else panic("the device's clock is before 1880")
}

task follow_the_date {
  loop {
    await sleep(1m)
    @today = current_day()
  }
}

fn saved_text() -> Text? { Storage.get(:unsent, store_key) }

fn unread_keys() -> List<Text> {
  // After a failed save, the slot may mean a text that another tab has since replaced.
  is_unreadable = @store.is_unreadable and read(saved_text() else "") is none
  Storage.keys(:unsent)
    .filter(key => key.starts_with(set_aside) or (key == store_key and is_unreadable))
}

fn unread_texts() -> List<Text> {
  var texts = List<Text>()
  for key in unread_keys() {
    if Storage.get(:unsent, key) is some(text) and not texts.has(text) { texts.push(text) }
  }

  texts
}

fn look_for_unread() {
  catch_up()
  @unread = unread_texts()
}

// Deletes just the texts that the warning offered, whatever another tab has saved meanwhile.
pub fn dismiss_unread() {
  for key in unread_keys() {
    if Storage.get(:unsent, key) is some(text) and @unread.has(text) {
      _ = Storage.set(:unsent, key, none)
    }
  }

  // The old work may have left no room to save the new.
  if @is_unsaved {
    _ = save(_ => {})
  }

  look_for_unread()
}

// Takes notice of another tab's save, which the slot may not have heard of.
fn catch_up() {
  @store.read_again()
  found = saved_text()
  if found == @last_seen { return }
  was_unsaved = @is_unsaved
  @last_seen = found
  if found is not none { forget_history() }

  // A tab with no work of its own to keep follows the others again.
  if @store.has_failed and not (was_unsaved and @is_unsaved) and @last_saved is some(programme) {
    start_from(programme)
  }
}

// This writes over whatever is saved, so it's only for when that loses nothing.
fn start_from(programme: Programme) {
  @store.set(programme)
  @last_seen = saved_text()
}

// Every change goes through here, so that none erases another tab's work. Returns the programme as
// it was before.
fn save<E>(make_change: pure fn(edit Programme) fails E) -> Programme {
  catch_up()

  // The text that the slot started from may have gone, and left nothing that this tab would erase.
  if @store.has_failed and (@last_seen is none or @last_saved == @store.value) {
    start_from(copy @store.value)
  }

  before = @store.change(programme => {
    earlier = copy programme
    make_change(edit programme)
    earlier
  })

  @last_seen = saved_text()
  before
}

// Undo would erase another tab's work, so a change from outside ends the history.
fn forget_history() {
  offer_undo.stop()
  @history.clear()
}

// The toast undoes the latest step, so any later one has to take it away.
action offer_undo(message: Text) {
  restart if running

  if await toasts.show_with_button(message, "Undo that") { step_back() }
}

// Makes one step that can be undone. Returns false if nothing changed, since that isn't a step.
fn take_step<E>(make_change: pure fn(edit Programme) fails E) -> Bool {
  offer_undo.stop()
  before = save(make_change)
  if before == @store.value { return false }
  @history.record(before)
  true
}

fn change<E>(make_change: pure fn(edit Programme) fails E) { _ = take_step(make_change) }

// If there's no step to undo, the toast has no button, or it would undo the one before.
fn change_and_say<E>(message: Str, make_change: pure fn(edit Programme) fails E) {
  if take_step(make_change) { offer_undo(message) } else { toasts.show(message) }
}

pub fn step_back() {
  offer_undo.stop()
  catch_up()
  var programme = copy @store.value
  if @history.undo(edit programme) { _ = save(it => it = copy programme) }
}

pub fn step_forward() {
  catch_up()
  var programme = copy @store.value
  if @history.redo(edit programme) { _ = save(it => it = copy programme) }
}

pub fn propose(film_id: Int, day: Day) {
  change(programme => programme.change_film(film_id, film => film.proposed = day))
}

// Ids are random, so two tabs don't choose the same one, and an old link never finds a new film.
pub fn new_id() -> Int { Random.below(1 << 40) }

pub fn put_film(opened: Film?, entered: Film) {
  change(programme => programme.put_film(opened, entered))
}

pub fn remove_film(id: Int, title: Str) {
  change_and_say("Removed “{title}”.", programme => programme.films.retain(film => film.id != id))
}

// `given` has the answers from the screening's form. Those that it no longer asks for are left out,
// as when the city was retyped, or another tab answered first.
pub fn put_screening(
  film_id: Int,
  opened: Screening?,
  entered: Screening,
  given: Map<Question, Meaning>,
) {
  change(programme => {
    asked = entered.place.questions(programme.festival.as_host())
    programme.put_screening(film_id, opened, entered, has_answers: asked.any(it => given.has(it)))
    for question, meaning in given {
      if asked.has(question) { programme.festival.answer(question, meaning) }
    }
  })
}

pub fn remove_screening(film_id: Int, id: Int, event: Str) {
  change_and_say(
    "Removed “{event}”.",
    programme => programme.change_film(film_id, film => film.screenings.retain(it => it.id != id)),
  )
}

// Returns the new section's id.
pub fn add_section() -> Int {
  first = Condition { id: new_id(), rule: :premiere(:country, :anywhere) }
  section = Section {
    id: new_id(),
    name: "New section",
    counting: @festival.counting,
    conditions: [first],
  }

  change(programme => programme.sections.push(section))
  section.id
}

pub fn remove_section(id: Int, name: Str) {
  change_and_say("Removed “{name}”.", programme => programme.sections.retain(it => it.id != id))
}

pub fn move_section(move: sortable.Move<Int>) {
  change(programme => move.apply(edit programme.sections, section => section.id))
}

pub fn rename_section(id: Int, name: Name) {
  change(programme => programme.change_section(id, section => section.name = name))
}

pub fn set_counting(id: Int, counting: Counting) {
  change(programme => programme.change_section(id, section => section.counting = counting))
}

pub fn add_condition(section_id: Int, rule: Rule) {
  condition = Condition { id: new_id(), rule }
  change(programme => programme.change_section(section_id, it => it.conditions.push(condition)))
}

pub fn set_rule(section_id: Int, id: Int, rule: Rule) {
  change(programme => programme.set_rule(section_id, id, rule))
}

pub fn remove_condition(section_id: Int, id: Int) {
  change(
    programme => programme.change_section(
      section_id,
      section => section.conditions.retain(it => it.id != id),
    )
  )
}

pub fn answer(question: Question, meaning: Meaning?) {
  change(programme => programme.festival.answer(question, meaning))
}

pub fn put_festival(opened: Festival, entered: Festival) {
  change(programme => programme.set_festival(merge.festivals(programme.festival, opened, entered)))
}

// The sections stay, since one edition's are a good start for the next.
pub fn start_festival(started: Festival) {
  change_and_say("Started “{started.name}”.", programme => {
    programme.set_festival(programme.festival.followed_by(started))
    programme.films.clear()
  })
}

pub fn replace_all(loaded: Programme) {
  change_and_say("Loaded “{loaded.festival.name}”.", programme => programme = loaded)
}
