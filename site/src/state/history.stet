// Undo and Redo, and the toast that offers to undo a change.
import extra/undo
import widgets/toasts
import ../rules/programme { Programme }
import ./saving

var steps = undo.History<Programme>.new(max_steps: 100)

pub live can_undo = @steps.can_undo()
pub live can_redo = @steps.can_redo()

// Saves a change, as one step that can be undone.
pub fn change<E>(make_change: pure fn(edit Programme) fails E) { _ = take_step(make_change) }

// If there's no step to undo, the toast has no button, or it would undo the one before.
pub fn change_and_say<E>(message: Str, make_change: pure fn(edit Programme) fails E) {
  if take_step(make_change) { offer_undo(message) } else { toasts.show(message) }
}

// Returns false if nothing changed, since that isn't a step.
fn take_step<E>(make_change: pure fn(edit Programme) fails E) -> Bool {
  offer_undo.stop()
  before = saving.save(make_change)
  if before == saving.shown { return false }
  @steps.record(before)
  true
}

// The toast undoes the latest step, so any later one has to take it away.
action offer_undo(message: Text) {
  restart if running

  if await toasts.show_with_button(message, "Undo that") { step_back() }
}

pub fn step_back() {
  offer_undo.stop()
  saving.catch_up()
  var programme = copy saving.shown
  if @steps.undo(edit programme) { _ = saving.save(it => it = copy programme) }
}

pub fn step_forward() {
  saving.catch_up()
  var programme = copy saving.shown
  if @steps.redo(edit programme) { _ = saving.save(it => it = copy programme) }
}

// Undo would erase another tab's work, so a change from outside ends the history.
pub fn forget() {
  offer_undo.stop()
  @steps.clear()
}
