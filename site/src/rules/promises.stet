// What must never happen to an audience or a film-maker, stated apart from how the rules decide.
import ./answers { Host }
import ./assessment { assess }
import ./concerns
import ./concerns_spec
import ./days { Day }
import ./festival { Festival }
import ./film { Details, Film }
import ./names
import ./premiere { Premiere }
import ./release
import ./screening { Counting, Place, Screening }
import ./section { Condition, Origin, Section, needed_level }
import ./territory { City, Country, Level, Territory }

// Whatever date an undated screening turns out to have, no firm answer has to be taken back.
pub proof fn a_found_date_overturns_nothing(
  premiere: Premiere,
  history: List<Screening>,
  dated: List<Screening>,
  day: Day,
) {
  require dated.size == history.size
  require every i in 0..history.size {
    identical(dated[i], history[i]) or identical(Screening { ..dated[i], day: none }, history[i])
  }

  spec before = premiere.standing(history, day)
  claim before == :in_doubt or premiere.standing(dated, day) == before
}

// Nor does one have to be when a screening's country or city is found.
pub proof fn a_found_place_overturns_nothing(
  premiere: Premiere,
  history: List<Screening>,
  placed: List<Screening>,
  day: Day,
) {
  require placed.size == history.size
  require every i in 0..history.size {
    identical(placed[i], history[i])
      or (Screening { ..placed[i], place: history[i].place } == history[i]
        and history[i].place is :venue(vague)
        and placed[i].place is :venue(exact)
        and vague.contains(exact))
  }

  spec before = premiere.standing(history, day)
  claim before == :in_doubt or premiere.standing(placed, day) == before
}

// A section never has to take back a yes or a no because a blank on the film's form was filled in.
pub proof fn a_found_fact_overturns_nothing(
  section: Section,
  film: Film,
  festival: Festival,
  filled: Film,
) {
  spec known = film.details

  require identical(filled.screenings, film.screenings) and filled.proposed == film.proposed
  require filled.details.form == known.form
  require known.minutes is none or filled.details.minutes == known.minutes
  require known.year is none or filled.details.year == known.year
  require known.countries.is_empty() or filled.details.countries == known.countries

  spec before = section.verdict(film, festival)
  claim before == :in_doubt or section.verdict(filled, festival) == before

  prove every level: Level {
    stood = festival.standing(needed_level(level, film, festival), section.counting, film)
    stood == :in_doubt
      or festival.standing(needed_level(level, filled, festival), section.counting, filled) == stood
  } by {
    found_countries_overturn_nothing(film, festival, filled, level, section.counting)
  }

  prove every level: Level {
    if level != :international {
      festival.standing(level, section.counting, filled)
        == festival.standing(level, section.counting, film)
    }
  }
}

// Whichever countries a film turns out to be from, the premiere that a section then needs of it
// holds if it held before, and is lost if it was lost.
proof fn found_countries_overturn_nothing(
  film: Film,
  festival: Festival,
  filled: Film,
  level: Level,
  counting: Counting,
) {
  require identical(filled.screenings, film.screenings) and filled.proposed == film.proposed
  require film.details.countries.is_empty() or filled.details.countries == film.details.countries

  spec before = festival.standing(needed_level(level, film, festival), counting, film)
  claim before == :in_doubt
    or festival.standing(needed_level(level, filled, festival), counting, filled) == before
}

// Nor does it because a screening's date was found, so an undated one never shuts a film out.
pub proof fn a_found_date_overturns_no_section(
  section: Section,
  film: Film,
  festival: Festival,
  dated: Film,
) {
  require dated.details == film.details and dated.proposed == film.proposed
  require dated.screenings.size == film.screenings.size
  require every i in 0..film.screenings.size {
    identical(dated.screenings[i], film.screenings[i])
      or identical(Screening { ..dated.screenings[i], day: none }, film.screenings[i])
  }

  spec before = section.verdict(film, festival)
  claim before == :in_doubt or section.verdict(dated, festival) == before

  // A section sees the screenings only through its premieres, and none of those is overturned.
  prove every premiere: Premiere {
    stood = premiere.standing(film.screenings, film.proposed)
    stood == :in_doubt or premiere.standing(dated.screenings, film.proposed) == stood
  } by {
    a_found_date_overturns_nothing(premiere, film.screenings, dated.screenings, film.proposed)
  }
}

// Nor does it because a screening's country or city was found.
pub proof fn a_found_place_overturns_no_section(
  section: Section,
  film: Film,
  festival: Festival,
  placed: Film,
) {
  require placed.details == film.details and placed.proposed == film.proposed
  require placed.screenings.size == film.screenings.size
  require every i in 0..film.screenings.size {
    identical(placed.screenings[i], film.screenings[i])
      or (Screening { ..placed.screenings[i], place: film.screenings[i].place }
          == film.screenings[i]
        and film.screenings[i].place is :venue(vague)
        and placed.screenings[i].place is :venue(exact)
        and vague.contains(exact))
  }

  spec before = section.verdict(film, festival)
  claim before == :in_doubt or section.verdict(placed, festival) == before

  prove every premiere: Premiere {
    stood = premiere.standing(film.screenings, film.proposed)
    stood == :in_doubt or premiere.standing(placed.screenings, film.proposed) == stood
  } by {
    a_found_place_overturns_nothing(premiere, film.screenings, placed.screenings, film.proposed)
  }
}

// Nor is "holds" or "lost" taken back when an unanswered name is answered, either way.
pub proof fn an_answer_overturns_nothing(
  festival: Festival,
  answered: Festival,
  level: Level,
  counting: Counting,
  film: Film,
) {
  require only_adds_answers(answered, festival)

  spec before = festival.standing(level, counting, film)
  claim before == :in_doubt or answered.standing(level, counting, film) == before
}

// Nor is a section's yes or no.
pub proof fn an_answer_overturns_no_section(
  section: Section,
  film: Film,
  festival: Festival,
  answered: Festival,
) {
  require only_adds_answers(answered, festival)

  spec before = section.verdict(film, festival)
  claim before == :in_doubt or section.verdict(film, answered) == before

  prove every level: Level {
    stood = festival.standing(level, section.counting, film)
    stood == :in_doubt or answered.standing(level, section.counting, film) == stood
  } by {
    an_answer_overturns_nothing(festival, answered, level, section.counting, film)
  }
}

spec fn only_adds_answers(answered: Festival, festival: Festival) -> Bool {
  answered.host == festival.host and answered.region == festival.region and every name: Text {
    given = festival.answers.meaning_of(name)
    given is none or answered.answers.meaning_of(name) == given
  }
}

// No film-maker is kept waiting when every fact, date and city is on record, and every name in the
// host's country has been answered.
pub proof fn a_full_record_needs_no_review(
  film: Film,
  festival: Festival,
  sections: List<Section>,
) {
  require film.details.minutes is not none and film.details.year is not none
  require not film.details.countries.is_empty()
  require every it in film.screenings {
    it.day is not none
      and it.place is not :venue(:world | :country(_))
      and (if it.place is :venue(territory) { is_known(territory, festival) })
      and if it.place is :online_in(reached) {
        every part in release.territories(reached) { is_known(part, festival) }
      }
  }

  claim assess(film, festival, sections).status != :review

  prove every level: Level {
    every counting: Counting {
      if festival.standing(level, counting, film) returns found { found != :in_doubt }
    }
  }
}

spec fn is_known(territory: Territory, festival: Festival) -> Bool {
  if territory is :city(city) and city.country == festival.host.country {
    city.is_named()
      and (city.is_same(festival.host) or festival.answers.meaning_of(city.name) is not none)
  } else {
    true
  }
}

// Nor is one asked where a film was made by a section that would refuse it either way.
pub proof fn no_section_waits_for_an_origin_that_cannot_help(
  section: Section,
  film: Film,
  festival: Festival,
  home: Film,
  foreign: Film,
) {
  require film.details.countries.is_empty()
  require identical(home, Film {
    ..film,
    details: Details { ..film.details, countries: home.details.countries },
  })

  require identical(foreign, Film {
    ..film,
    details: Details { ..film.details, countries: foreign.details.countries },
  })

  require Origin.home.fits(home, festival) == :met and Origin.abroad.fits(foreign, festival) == :met

  // An international premiere depends on which countries made a foreign film, and stands best if
  // they all did.
  require (every it in section.conditions { it.rule is not :premiere(:international, _) })
    or every country: Country {
      country == festival.host.country or foreign.details.countries.has(country)
    }

  require section.verdict(home, festival) == :unmet and section.verdict(foreign, festival) == :unmet
  claim section.verdict(film, festival) == :unmet

  prove every level: Level {
    if level != :international {
      stood = festival.standing(level, section.counting, film)
      festival.standing(level, section.counting, home) == stood
        and festival.standing(level, section.counting, foreign) == stood
    }
  }

  prove if (every country: Country {
    country == festival.host.country or foreign.details.countries.has(country)
  }) and festival.standing(:international, section.counting, foreign) == :lost {
    festival.standing(:international, section.counting, film) == :lost
  }
}

// Hearing of more screenings, in any order, never wins a premiere back.
pub proof fn more_screenings_never_help(
  premiere: Premiere,
  fewer: List<Screening>,
  more: List<Screening>,
  day: Day,
) {
  require every other in fewer { is_among(other, more) }
  claim if premiere.standing(more, day) == :holds { premiere.standing(fewer, day) == :holds }
  claim if premiere.standing(fewer, day) == :lost { premiere.standing(more, day) == :lost }
}

// A film is never called a world premiere while its country's or its city's is in question.
pub proof fn a_wider_premiere_includes_the_narrower(
  city: City,
  counting: Counting,
  host: Host,
  history: List<Screening>,
  day: Day,
) {
  spec in_world = Premiere { area: :within(:world), counting, host }.standing(history, day)
  spec in_country =
    Premiere { area: :within(:country(city.country)), counting, host }.standing(history, day)
  spec in_city = Premiere { area: :within(:city(city)), counting, host }.standing(history, day)
  claim if in_world == :holds { in_country == :holds }
  claim if in_country == :holds { in_city == :holds }
}

// However a section is set up, if it promises a premiere it takes no film that the host city's
// public could already have seen in a cinema.
pub proof fn no_premiere_for_a_film_the_town_has_seen(
  section: Section,
  condition: Condition,
  film: Film,
  festival: Festival,
  seen: Screening,
) {
  require section.conditions.has(condition) and condition.rule is :premiere(_, :anywhere)
  require film.screenings.has(seen) and seen.place == :venue(:city(festival.host))
  require not seen.is_private and not seen.is_unfinished
  require if seen.day is some(day) { day <= film.proposed }
  claim section.verdict(film, festival) != :met
}

// A film that a section takes has every premiere that the section asks of it.
pub proof fn an_eligible_film_has_its_premiere(
  section: Section,
  condition: Condition,
  film: Film,
  festival: Festival,
  level: Level,
) {
  spec is_home = film.details.countries.has(festival.host.country)

  require section.conditions.has(condition) and section.verdict(film, festival) == :met
  require condition.rule == :premiere(level, :anywhere)
    or condition.rule == :premiere(level, if is_home { :home } else { :abroad })

  spec needed = if level == :international and is_home { Level.world } else { level }
  claim festival.standing(needed, section.counting, film) == :holds
}

// No audience is promised a premiere that a counted screening has taken, or may have.
pub proof fn no_film_is_billed_above_its_history(
  film: Film,
  festival: Festival,
  sections: List<Section>,
  seen: Screening,
  city: City,
) {
  require film.screenings.has(seen) and festival.counting.counts(seen)
  require seen.place == :venue(:city(city))
  require if seen.day is some(day) { day <= film.proposed }

  spec billing = assess(film, festival, sections).billing
  claim billing != :world
  claim if city.country == festival.host.country { billing is none | some(:city) }
  claim if city == festival.host { billing is none }

  // It takes a name to show that a screening in the host's country was in another city.
  claim if city.country == festival.host.country and billing is not none {
    not names.key(city.name).is_empty()
  }
}

// A film that's billed as an international premiere is known to be foreign, and each counted
// screening that could come first is known to have stayed in the countries that made it.
pub proof fn no_international_premiere_after_a_showing_abroad(
  film: Film,
  festival: Festival,
  sections: List<Section>,
) {
  spec made_in = film.details.countries

  require assess(film, festival, sections).billing == :international

  claim not made_in.is_empty() and not made_in.has(festival.host.country)
  claim every seen in film.screenings {
    if festival.counting.counts(seen) and could_come_first(seen, film) {
      every country: Country { made_in.has(country) or not could_reach(seen.place, country) }
    }
  }
}

// A regional premiere never holds over a counted screening that could come first in the region.
pub proof fn no_regional_premiere_after_a_showing_there(
  film: Film,
  festival: Festival,
  counting: Counting,
  seen: Screening,
  country: Country,
) {
  require festival.region is some(region) and region.countries.has(country)
  require is_among(seen, film.screenings) and counting.counts(seen)
  require could_come_first(seen, film) and could_reach(seen.place, country)
  claim festival.standing(:region, counting, film) != :holds
}

spec fn is_among(screening: Screening, history: [Screening]) -> Bool {
  any it in history { identical(it, screening) }
}

spec fn could_come_first(seen: Screening, film: Film) -> Bool {
  if seen.day is some(day) { day <= film.proposed }
}

spec fn could_reach(place: Place, country: Country) -> Bool {
  match place {
    :venue(known) => could_be_in(known, country)
    :online_in(reached) => any part in release.territories(reached) { could_be_in(part, country) }
    :online_except(blocked) => not release.countries(blocked).has(country)
  }
}

spec fn could_be_in(territory: Territory, country: Country) -> Bool {
  match territory {
    :world => true
    :country(named) => named == country
    :city(city) => city.country == country
  }
}

// Until a film's countries are known, its international premiere is only as sure as it would be
// wherever the film was made.
pub proof fn an_unknown_origin_promises_no_more(
  film: Film,
  festival: Festival,
  counting: Counting,
) {
  require film.details.countries.is_empty()

  spec found = festival.standing(:international, counting, film)
  claim found is not none
  claim (found == :holds) == (festival.standing(:world, counting, film) == :holds)
  claim (found == :lost) == (festival.standing(:country, counting, film) == :lost)
}

// The host city's premiere never holds over a counted, earlier screening in its country, unless
// someone has answered that it was in another city.
pub proof fn only_an_answer_clears_the_city(
  festival: Festival,
  counting: Counting,
  film: Film,
  seen: Screening,
) {
  require is_among(seen, film.screenings) and counting.counts(seen)
  require if seen.day is some(day) { day <= film.proposed }
  require festival.standing(:city, counting, film) == :holds

  claim match seen.place {
    :venue(territory) => is_cleared(territory, festival)
    :online_in(reached) => every part in release.territories(reached) { is_cleared(part, festival) }
    :online_except(blocked) => release.countries(blocked).has(festival.host.country)
  }
}

spec fn is_cleared(territory: Territory, festival: Festival) -> Bool {
  match territory {
    :world => false
    :country(country) => country != festival.host.country
    :city(city) => city.country != festival.host.country
      or festival.answers.meaning_of(city.name) == :another_city
  }
}

// While the host city hasn't seen a film, a booking that would get there first is always pointed
// out, even if the wider premieres have gone.
pub proof fn no_booking_takes_the_city_unnoticed(
  film: Film,
  festival: Festival,
  sections: List<Section>,
  today: Day,
  booking: Screening,
) {
  require film.screenings.has(booking) and festival.counting.counts(booking)
  require booking.place == :venue(:city(festival.host))
  require booking.day is some(day) and today <= day <= film.proposed
  require every other in film.screenings {
    if other.day is some(day) and day < today {
      other.place.presence_in(:city(festival.host), festival.as_host()) != :inside
    }
  }

  spec in_city = Premiere {
    area: :within(:city(festival.host)),
    counting: festival.counting,
    host: festival.as_host(),
  }

  // The prover can't tell that comparing two cities' names won't run out of memory.
  require every other in film.screenings { in_city.effect_of(other, film.proposed) returns _ }

  claim any concern in concerns.find(film, festival, sections, today) {
    concern is :clash(named, _) and named == booking
  }

  spec stake = concerns.Stake { premiere: in_city, section: none }
  prove concerns_spec.is_clash(booking, stake, film, festival, sections, today)
}

// What's printed for the city's premiere can't be taken for the country's.
pub proof fn the_city_never_reads_as_its_country(festival: Festival) {
  spec host = festival.host
  claim festival.name_at(:city) != festival.name_at(:country)
  claim festival.name_at(:country) == host.country
  claim if names.key(host.name) != names.key(host.country) { festival.name_at(:city) == host.name }
}
