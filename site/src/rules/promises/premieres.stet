// No audience is promised a premiere that it won't get.
import ../answers { Host }
import ../assessment { assess }
import ../days { Day }
import ../festival { Festival }
import ../film { Film }
import ../names
import ../premiere { Premiere }
import ../release
import ../screening { Counting, Place, Screening }
import ../section { Section }
import ../territory { City, Country, Territory }
import ./terms { could_come_first, is_among }

// No film is billed as a premiere that a counted screening has taken, or may have.
pub proof fn no_film_is_billed_above_its_history(
  film: Film,
  festival: Festival,
  sections: List<Section>,
  seen: Screening,
  city: City,
) {
  require film.screenings.has(seen) and festival.counting.counts(seen)
  require seen.place == :venue(:city(city))
  require could_come_first(seen, film)

  spec billing = assess(film, festival, sections).billing
  claim billing != :world
  claim if city.country == festival.host.country { billing is none | some(:city) }
  claim if city == festival.host { billing is none }

  // It takes a name to show that a screening in the host's country was in another city.
  claim if city.country == festival.host.country and billing is not none {
    not names.key(city.name).is_empty()
  }
}

// Hearing of more screenings, in any order, never wins a premiere back.
pub proof fn more_screenings_never_help(
  premiere: Premiere,
  fewer: List<Screening>,
  more: List<Screening>,
  day: Day,
) {
  require every other in fewer { is_among(other, more) }
  claim if premiere.standing(more, day) == :holds { premiere.standing(fewer, day) == :holds }
  claim if premiere.standing(fewer, day) == :lost { premiere.standing(more, day) == :lost }
}

// A film is never called a world premiere while its country's or its city's is in question.
pub proof fn a_wider_premiere_includes_the_narrower(
  city: City,
  counting: Counting,
  host: Host,
  history: List<Screening>,
  day: Day,
) {
  spec in_world = Premiere { area: :within(:world), counting, host }.standing(history, day)
  spec in_country =
    Premiere { area: :within(:country(city.country)), counting, host }.standing(history, day)
  spec in_city = Premiere { area: :within(:city(city)), counting, host }.standing(history, day)
  claim if in_world == :holds { in_country == :holds }
  claim if in_country == :holds { in_city == :holds }
}

// A film that's billed as an international premiere is known to be foreign, and each counted
// screening that could come first is known to have stayed in the countries that made it.
pub proof fn no_international_premiere_after_a_showing_abroad(
  film: Film,
  festival: Festival,
  sections: List<Section>,
) {
  spec made_in = film.details.countries

  require assess(film, festival, sections).billing == :international

  claim not made_in.is_empty() and not made_in.has(festival.host.country)
  claim every seen in film.screenings {
    if festival.counting.counts(seen) and could_come_first(seen, film) {
      every country: Country { made_in.has(country) or not could_reach(seen.place, country) }
    }
  }
}

// Until a film's countries are known, its international premiere is only as sure as it would be
// wherever the film was made.
pub proof fn an_unknown_origin_promises_no_more(
  film: Film,
  festival: Festival,
  counting: Counting,
) {
  require film.details.countries.is_empty()

  spec found = festival.standing(:international, counting, film)
  claim found is not none
  claim (found == :holds) == (festival.standing(:world, counting, film) == :holds)
  claim (found == :lost) == (festival.standing(:country, counting, film) == :lost)
}

// A regional premiere never holds over a counted screening that could come first in the region.
pub proof fn no_regional_premiere_after_a_showing_there(
  film: Film,
  festival: Festival,
  counting: Counting,
  seen: Screening,
  country: Country,
) {
  require festival.region is some(region) and region.countries.has(country)
  require is_among(seen, film.screenings) and counting.counts(seen)
  require could_come_first(seen, film) and could_reach(seen.place, country)
  claim festival.standing(:region, counting, film) != :holds
}

// The host city's premiere never holds over a counted, earlier screening in its country, unless
// someone has answered that it was in another city.
pub proof fn only_an_answer_clears_the_city(
  festival: Festival,
  counting: Counting,
  film: Film,
  seen: Screening,
) {
  require is_among(seen, film.screenings) and counting.counts(seen)
  require could_come_first(seen, film)
  require festival.standing(:city, counting, film) == :holds

  claim match seen.place {
    :venue(territory) => is_cleared(territory, festival)
    :online_in(reached) => every part in release.territories(reached) { is_cleared(part, festival) }
    :online_except(blocked) => release.countries(blocked).has(festival.host.country)
  }
}

// What's printed for the city's premiere can't be taken for the country's.
pub proof fn the_city_never_reads_as_its_country(festival: Festival) {
  spec host = festival.host
  claim festival.name_at(:city) != festival.name_at(:country)
  claim festival.name_at(:country) == host.country
  claim if names.key(host.name) != names.key(host.country) { festival.name_at(:city) == host.name }
}

spec fn could_reach(place: Place, country: Country) -> Bool {
  match place {
    :venue(known) => could_be_in(known, country)
    :online_in(reached) => any part in release.territories(reached) { could_be_in(part, country) }
    :online_except(blocked) => not release.countries(blocked).has(country)
  }
}

spec fn could_be_in(territory: Territory, country: Country) -> Bool {
  match territory {
    :world => true
    :country(named) => named == country
    :city(city) => city.country == country
  }
}

// It's outside the host's country, or is answered as another city.
spec fn is_cleared(territory: Territory, festival: Festival) -> Bool {
  match territory {
    :world => false
    :country(country) => country != festival.host.country
    :city(city) => city.country != festival.host.country
      or festival.answers.meaning_of(city.name) == :another_city
  }
}
