// Finding out what wasn't known only settles doubts. It never takes back a firm answer.
import ../days { Day }
import ../festival { Festival }
import ../film { Film }
import ../premiere { Premiere }
import ../screening { Counting, Screening }
import ../section { Section, needed_level }
import ../territory { Level }

// Whatever date an undated screening turns out to have, no "holds" or "lost" is taken back.
pub proof fn a_found_date_overturns_nothing(
  premiere: Premiere,
  history: List<Screening>,
  dated: List<Screening>,
  day: Day,
) {
  require only_adds_dates(dated, history)

  spec before = premiere.standing(history, day)
  claim before == :in_doubt or premiere.standing(dated, day) == before
}

// A screening's date never overturns a section's yes or no, so an undated one never shuts a film
// out.
pub proof fn a_found_date_overturns_no_section(
  section: Section,
  film: Film,
  festival: Festival,
  dated: Film,
) {
  require dated.details == film.details and dated.proposed == film.proposed
  require only_adds_dates(dated.screenings, film.screenings)

  spec before = section.verdict(film, festival)
  claim before == :in_doubt or section.verdict(dated, festival) == before

  // A section sees the screenings only through its premieres, and none of those is overturned.
  prove every premiere: Premiere {
    stood = premiere.standing(film.screenings, film.proposed)
    stood == :in_doubt or premiere.standing(dated.screenings, film.proposed) == stood
  } by {
    a_found_date_overturns_nothing(premiere, film.screenings, dated.screenings, film.proposed)
  }
}

// Whatever country or city a venue turns out to be in, no "holds" or "lost" is taken back.
pub proof fn a_found_place_overturns_nothing(
  premiere: Premiere,
  history: List<Screening>,
  placed: List<Screening>,
  day: Day,
) {
  require only_narrows_venues(placed, history)

  spec before = premiere.standing(history, day)
  claim before == :in_doubt or premiere.standing(placed, day) == before
}

// A venue's country or city never overturns a section's yes or no.
pub proof fn a_found_place_overturns_no_section(
  section: Section,
  film: Film,
  festival: Festival,
  placed: Film,
) {
  require placed.details == film.details and placed.proposed == film.proposed
  require only_narrows_venues(placed.screenings, film.screenings)

  spec before = section.verdict(film, festival)
  claim before == :in_doubt or section.verdict(placed, festival) == before

  prove every premiere: Premiere {
    stood = premiere.standing(film.screenings, film.proposed)
    stood == :in_doubt or premiere.standing(placed.screenings, film.proposed) == stood
  } by {
    a_found_place_overturns_nothing(premiere, film.screenings, placed.screenings, film.proposed)
  }
}

// Whichever way an unanswered name is answered, no "holds" or "lost" is taken back.
pub proof fn an_answer_overturns_nothing(
  festival: Festival,
  answered: Festival,
  level: Level,
  counting: Counting,
  film: Film,
) {
  require only_adds_answers(answered, festival)

  spec before = festival.standing(level, counting, film)
  claim before == :in_doubt or answered.standing(level, counting, film) == before
}

// Answering an unanswered name never overturns a section's yes or no.
pub proof fn an_answer_overturns_no_section(
  section: Section,
  film: Film,
  festival: Festival,
  answered: Festival,
) {
  require only_adds_answers(answered, festival)

  spec before = section.verdict(film, festival)
  claim before == :in_doubt or section.verdict(film, answered) == before

  prove every level: Level {
    stood = festival.standing(level, section.counting, film)
    stood == :in_doubt or answered.standing(level, section.counting, film) == stood
  } by {
    an_answer_overturns_nothing(festival, answered, level, section.counting, film)
  }
}

// A section never has to take back a yes or a no because a blank on the film's form was filled in.
pub proof fn a_found_fact_overturns_nothing(
  section: Section,
  film: Film,
  festival: Festival,
  filled: Film,
) {
  spec known = film.details

  require identical(filled.screenings, film.screenings) and filled.proposed == film.proposed
  require filled.details.form == known.form
  require known.minutes is none or filled.details.minutes == known.minutes
  require known.year is none or filled.details.year == known.year
  require known.countries.is_empty() or filled.details.countries == known.countries

  spec before = section.verdict(film, festival)
  claim before == :in_doubt or section.verdict(filled, festival) == before

  prove every level: Level {
    stood = festival.standing(needed_level(level, film, festival), section.counting, film)
    stood == :in_doubt
      or festival.standing(needed_level(level, filled, festival), section.counting, filled) == stood
  } by {
    found_countries_overturn_nothing(film, festival, filled, level, section.counting)
  }

  prove every level: Level {
    if level != :international {
      festival.standing(level, section.counting, filled)
        == festival.standing(level, section.counting, film)
    }
  }
}

// Whichever countries a film turns out to be from, the premiere that a section then needs of it
// holds if it held before, and is lost if it was lost.
proof fn found_countries_overturn_nothing(
  film: Film,
  festival: Festival,
  filled: Film,
  level: Level,
  counting: Counting,
) {
  require identical(filled.screenings, film.screenings) and filled.proposed == film.proposed
  require film.details.countries.is_empty() or filled.details.countries == film.details.countries

  spec before = festival.standing(needed_level(level, film, festival), counting, film)
  claim before == :in_doubt
    or festival.standing(needed_level(level, filled, festival), counting, filled) == before
}

// These compare what's known afterward with what was known before. terms.stet says why they use
// `identical`.
spec fn only_adds_dates(dated: [Screening], history: [Screening]) -> Bool {
  dated.size == history.size and every i in 0..history.size {
    identical(dated[i], history[i]) or identical(Screening { ..dated[i], day: none }, history[i])
  }
}

spec fn only_narrows_venues(placed: [Screening], history: [Screening]) -> Bool {
  placed.size == history.size and every i in 0..history.size {
    identical(placed[i], history[i])
      or (Screening { ..placed[i], place: history[i].place } == history[i]
        and history[i].place is :venue(vague)
        and placed[i].place is :venue(exact)
        and vague.contains(exact))
  }
}

spec fn only_adds_answers(answered: Festival, festival: Festival) -> Bool {
  answered.host == festival.host and answered.region == festival.region and every name: Text {
    given = festival.answers.meaning_of(name)
    given is none or answered.answers.meaning_of(name) == given
  }
}
