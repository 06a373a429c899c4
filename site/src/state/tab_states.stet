// The states that a tab can be in, and when each lets it save.
import ../rules/programme { Programme }

// What's in the browser's storage.
pub type Stored = nothing | unreadable | readable(Programme)

// A tab is `following` until a save fails. From then until one works, it keeps its own programme,
// and its slot will save only over the text that it started from. That keeps another tab's later
// save safe. But in a state that `may_overwrite`, there's nothing to erase, so any text will do.
pub table TabState     | is_unsaved: Bool | may_overwrite: Bool {
  // It shows each save, whichever tab made it.
  following            | false            | false
  // It shows just what a reload would, as when every change has been undone.
  nothing_to_save      | false            | true
  // It shows just the sample, and storage has work that can't be read.
  sample_over_unread   | false            | false
  // It has work of its own, and storage has none.
  unsaved_over_nothing | true             | true
  // It has work of its own, and storage has other work, which may be another tab's.
  unsaved_over_work    | true             | false
}

// `sample` is what a reload shows if nothing can be read.
pub fn after_failed_save(shown: Programme, stored: Stored, sample: Programme) -> TabState {
  claim result.is_unsaved
    == if stored is :readable(saved) { shown != saved } else { shown != sample }
  claim result.may_overwrite
    == (stored is :nothing or (stored is :readable(saved) and shown == saved))

  match stored {
    :nothing => if shown == sample { :nothing_to_save } else { :unsaved_over_nothing }
    :unreadable => if shown == sample { :sample_over_unread } else { :unsaved_over_work }
    :readable(saved) => if shown == saved { :nothing_to_save } else { :unsaved_over_work }
  }
}

// Whether a tab goes back to following, given its states before and after another tab's save. It
// does if it had no work of its own to keep, or if that work is what has now been saved.
pub fn follows_again(before: TabState, after: TabState) -> Bool {
  after != :following and not (before.is_unsaved and after.is_unsaved)
}
