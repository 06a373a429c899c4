import ./answers { Answers, Host, Meaning, Question }
import ./days { Day }
import ./names { Name }
import ./premiere { Premiere }
import ./screening { Counting }
import ./territory { City, Level }

// One edition can't outlast a year, so a longer one has a slip in a date.
pub const max_days = 366

// `counting` decides how the festival bills a film. Each section has its own, for eligibility.
pub data Festival {
  name: Name,
  host: City,
  opens: Day,
  closes: Day,
  counting: Counting,
  answers: Answers = answers.none_given,
} where opens <= closes < opens + max_days

pub fn Festival.as_host(self) -> Host { Host { city: @host, answers: @answers } }

pub fn Festival.premiere(self, level: Level, counting: Counting) -> Premiere {
  claim result.counting == counting
  claim result.host.city == @host and result.host.answers == @answers
  claim match level {
    :world => result.territory == :world
    :country => result.territory == :country(@host.country)
    :city => result.territory == :city(@host)
  }

  Premiere { territory: @host.territory(level), counting, host: @as_host() }
}

// An answer about another host does nothing.
pub fn Festival.answer(edit self, question: Question, meaning: Meaning?) {
  claim identical(self, Festival { ..old self, answers: @answers })
  claim every name: Text {
    is_asked = question.host.is_same(@host) and names.key(name) == names.key(question.name)
    @answers.meaning_of(name) == if is_asked { meaning } else { old @answers.meaning_of(name) }
  }

  if question.host.is_same(@host) { @answers.set(question.name, meaning) }
}

// Returns the festival that takes this one's place. Answers are about one city, so it has this
// one's if it stays there, and otherwise none.
pub fn Festival.followed_by(self, next: Festival) -> Festival {
  claim result == Festival { ..next, answers: result.answers }
  claim every name: Text {
    result.answers.meaning_of(name)
      == if next.host.is_same(@host) { @answers.meaning_of(name) } else { none }
  }

  Festival {
    ..next,
    answers: if next.host.is_same(@host) { copy @answers } else { answers.none_given },
  }
}

pub fn Festival.is_on(self, day: Day) -> Bool { @opens <= day <= @closes }

pub fn Festival.has_day_left_before(self, booked: Day, today: Day) -> Bool {
  claim result == any day: Day { @is_on(day) and today <= day < booked }

  first = max(@opens, today)
  @is_on(first) and first < booked
}
