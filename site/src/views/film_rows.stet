// What the list of films says about each one.
import fields
import time
import ../rules/assessment { Status }
import ../rules/days { Day }
import ../rules/festival { Festival }
import ../rules/film { Film }
import ../rules/section { Section }
import ../wording

// A latest day is the day before a screening, so none is as late as the calendar's last.
const no_limit = time.Date { year: 9999, month: 12, day: 31 }

// `latest` is the latest day for the premiere that the film is billed as. `latest_order` is
// what that's sorted by, and is none if there's no such premiere.
pub data FilmRow {
  id: Int,
  title: Text,
  credits: Text,
  proposed: time.Date,
  is_in_festival: Bool,
  premiere: Text?,
  hoped: Text?,
  latest: time.Date?,
  latest_order: time.Date?,
  eligible: List<Text>,
  in_doubt: List<Text>,
  status: Status,
}

pub FilmRow is fields.Fields

pub fn row_for(film: Film, festival: Festival, sections: [Section]) -> FilmRow {
  found = assessment.assess(film, festival, sections)
  billed = if found.billing is some(level) {
    assessment.billed(festival, level, film)
  } else {
    none
  }

  deadline = billed?.deadline(film.screenings)
  latest = if deadline is some(:until(last)) { days.date(last) } else { none }
  FilmRow {
    id: film.id,
    title: film.details.title,
    credits: wording.credits(film.details),
    proposed: days.date(film.proposed),
    is_in_festival: festival.is_on(film.proposed),
    premiere: found.billing.map(level => wording.premiere_at(level, festival)),
    hoped: found.hoped.map(level => wording.premiere_at(level, festival)),
    latest,
    latest_order: if deadline == :open { no_limit } else { latest },
    eligible: found.eligible.map(section => Text(section.name)),
    in_doubt: found.in_doubt.map(section => Text(section.name)),
    status: found.status,
  }
}
