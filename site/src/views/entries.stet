// Reads what a form's fields hold, or fails with what to tell the person.
import time
import ../rules/days { Day }
import ../rules/names { Name }

pub data Mistake { message: Text }

pub fn name(typed: Str, if_blank: Str) -> Name {
  names.read(typed) else fail Mistake { message: if_blank }
}

pub fn day(entered: time.Date?, if_blank: Str) -> Day {
  optional_day(entered) else fail Mistake { message: if_blank }
}

pub fn optional_day(entered: time.Date?) -> Day? {
  days.of(try entered) else fail Mistake { message: "Check the year. It can't be before 1880." }
}

// To drop a territory that wasn't recognized could give a film a premiere that it doesn't have.
pub fn refuse_strays(strays: [Text]) {
  if strays.first() is some(stray) {
    fail Mistake { message: "“{stray}” isn't in the list. Correct it, or remove it." }
  }
}
