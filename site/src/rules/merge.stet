// What saving a form does to a record that another tab may have changed since the form was opened.
// Only the fields that were changed in the form are written.
import ./festival { Festival }
import ./film { Details, Film }
import ./screening { Counting, Screening }

fn field<T: Equal + Copy>(saved: T, opened: T, entered: T) -> T {
  if entered == opened { saved } else { entered }
}

pub fn films(saved: Film, opened: Film, entered: Film) -> Film {
  claim result.id == saved.id and result.screenings == saved.screenings
  claim if entered == opened { result == saved }
  claim if saved.details == opened.details and saved.proposed == opened.proposed {
    result.details == entered.details and result.proposed == entered.proposed
  }

  Film {
    ..copy saved,
    details: details(saved.details, opened.details, entered.details),
    proposed: field(saved.proposed, opened.proposed, entered.proposed),
  }
}

fn details(saved: Details, opened: Details, entered: Details) -> Details {
  Details {
    title: field(saved.title, opened.title, entered.title),
    director: field(saved.director, opened.director, entered.director),
    form: field(saved.form, opened.form, entered.form),
    countries: field(saved.countries, opened.countries, entered.countries),
    minutes: field(saved.minutes, opened.minutes, entered.minutes),
    year: field(saved.year, opened.year, entered.year),
  }
}

pub fn screenings(saved: Screening, opened: Screening, entered: Screening) -> Screening {
  claim result.id == saved.id
  claim if entered == opened { result == saved }
  claim if saved == opened { result == Screening { ..entered, id: saved.id } }

  Screening {
    id: saved.id,
    event: field(saved.event, opened.event, entered.event),
    day: field(saved.day, opened.day, entered.day),
    place: field(saved.place, opened.place, entered.place),
    is_private: field(saved.is_private, opened.is_private, entered.is_private),
    is_unfinished: field(saved.is_unfinished, opened.is_unfinished, entered.is_unfinished),
  }
}

// Fails if one tab's region doesn't suit the other's host.
pub fn festivals(saved: Festival, opened: Festival, entered: Festival) -> Festival {
  claim if entered == opened and is_sound(saved) { succeeds }
  claim if saved == opened and is_sound(entered) { succeeds }
  claim if succeeds { is_sound(result) }
  claim if succeeds and entered == opened { result == saved }
  claim if succeeds and saved == opened {
    result == Festival { ..entered, answers: result.answers }
  }

  claim if succeeds {
    every name: Text {
      result.answers.meaning_of(name)
        == if result.host.is_same(saved.host) { saved.answers.meaning_of(name) } else { none }
    }
  }

  host = field(saved.host, opened.host, entered.host)
  region = field(saved.region, opened.region, entered.region)
  if region is some(chosen) { chosen.check_for(host) }

  // The dates go together, or one tab's opening could come after the other's closing.
  (opens, closes) = field(
    (saved.opens, saved.closes),
    (opened.opens, opened.closes),
    (entered.opens, entered.closes),
  )
  saved.followed_by(Festival {
    ..copy saved,
    name: field(saved.name, opened.name, entered.name),
    host,
    region,
    opens,
    closes,
    counting: switches(saved.counting, opened.counting, entered.counting),
  })
}

spec fn is_sound(festival: Festival) -> Bool {
  if festival.region is some(region) {
    region.countries.has(festival.host.country) and region.has_own_name(festival.host)
  }
}

fn switches(saved: Counting, opened: Counting, entered: Counting) -> Counting {
  Counting {
    private: field(saved.private, opened.private, entered.private),
    unfinished: field(saved.unfinished, opened.unfinished, entered.unfinished),
    online: field(saved.online, opened.online, entered.online),
  }
}
