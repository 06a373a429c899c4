import ./answers { Answers, Host, Meaning, Question }
import ./area { Area }
import ./days { Day }
import ./film { Film }
import ./names { Name }
import ./premiere { Premiere, Standing }
import ./region { Region }
import ./screening { Counting }
import ./territory { City, Level }

// One edition can't outlast a year, so a longer one has a slip in a date.
pub const max_days = 366

// `counting` decides how the festival bills a film. Each section has its own, for eligibility.
pub data Festival {
  name: Name,
  host: City,
  opens: Day,
  closes: Day,
  counting: Counting,
  answers: Answers = answers.none_given,
  region: Region? = none,
} where opens <= closes < opens + max_days and (region?.countries.has(host.country) else true)

pub fn Festival.as_host(self) -> Host { Host { city: @host, answers: @answers } }

// The levels that are shown and offered.
pub fn Festival.levels(self) -> List<Level> {
  Level.all.filter(level => level != :region or @region is not none)
}

// A co-production with the host's country is a home film too.
pub fn Festival.is_home_of(self, film: Film) -> Bool { film.details.countries.has(@host.country) }

// Returns none if the film has no premiere at this level to win or lose.
pub fn Festival.premiere(self, level: Level, counting: Counting, film: Film) -> Premiere? {
  spec made_in = film.details.countries
  claim (result is none)
    == ((level == :international and made_in.has(@host.country))
      or (level == :region and @region is none))
  claim if result is some(found) {
    found.counting == counting
      and found.host.city == @host
      and found.host.answers == @answers
      and match level {
        :world => found.area == :within(:world)
        :international => found.area == :abroad(made_in)
        :region => @region is some(region) and found.area == :region(region)
        :country => found.area == :within(:country(@host.country))
        :city => found.area == :within(:city(@host))
      }
  }

  area: Area = match level {
    :world => :within(:world)
    :international if @is_home_of(film) => return none
    :international => :abroad(film.details.countries)
    :region => :region(try @region)
    :country => :within(:country(@host.country))
    :city => :within(:city(@host))
  }

  Premiere { area, counting, host: @as_host() }
}

// How that premiere stands on the film's proposed day.
pub fn Festival.standing(self, level: Level, counting: Counting, film: Film) -> Standing? {
  premiere = try @premiere(level, counting, film)
  premiere.standing(film.screenings, film.proposed)
}

// The word that goes before "premiere".
pub fn Festival.name_at(self, level: Level) -> Text {
  match level {
    :world => "World"
    :international => "International"
    :region => @region?.name else "Regional"
    :country => @host.country
    :city => @host.label()
  }
}

// An answer about another host does nothing.
pub fn Festival.answer(edit self, question: Question, meaning: Meaning?) {
  claim identical(self, Festival { ..old self, answers: @answers })
  claim every name: Text {
    is_asked = question.host.is_same(@host) and names.key(name) == names.key(question.name)
    @answers.meaning_of(name) == if is_asked { meaning } else { old @answers.meaning_of(name) }
  }

  if question.host.is_same(@host) { @answers.set(question.name, meaning) }
}

// Returns the festival that takes this one's place. Answers are about one city, so it has this
// one's if it stays there, and otherwise none.
pub fn Festival.followed_by(self, next: Festival) -> Festival {
  claim result == Festival { ..next, answers: result.answers }
  claim every name: Text {
    result.answers.meaning_of(name)
      == if next.host.is_same(@host) { @answers.meaning_of(name) } else { none }
  }

  Festival {
    ..next,
    answers: if next.host.is_same(@host) { copy @answers } else { answers.none_given },
  }
}

pub fn Festival.is_on(self, day: Day) -> Bool { @opens <= day <= @closes }

pub fn Festival.has_day_left_before(self, booked: Day, today: Day) -> Bool {
  claim result == any day: Day { @is_on(day) and today <= day < booked }

  first = max(@opens, today)
  @is_on(first) and first < booked
}
