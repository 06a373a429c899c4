// No film is held for review without cause, and no booking that costs the city goes unnoticed.
import ../assessment { assess }
import ../concerns
import ../concerns_spec
import ../days { Day }
import ../festival { Festival }
import ../film { Film }
import ../premiere { Premiere }
import ../release
import ../screening { Counting, Screening }
import ../section { Section }
import ../territory { Level, Territory }

// No film-maker is kept waiting when every fact, date and city is on record, and every name in the
// host's country has been answered.
pub proof fn a_full_record_needs_no_review(
  film: Film,
  festival: Festival,
  sections: List<Section>,
) {
  require film.details.minutes is not none and film.details.year is not none
  require not film.details.countries.is_empty()
  require every it in film.screenings {
    it.day is not none
      and it.place is not :venue(:world | :country(_))
      and (if it.place is :venue(territory) { is_known(territory, festival) })
      and if it.place is :online_in(reached) {
        every part in release.territories(reached) { is_known(part, festival) }
      }
  }

  claim assess(film, festival, sections).status != :review

  prove every level: Level {
    every counting: Counting {
      if festival.standing(level, counting, film) returns found { found != :in_doubt }
    }
  }
}

// While the host city hasn't seen a film, a booking that would get there first is always pointed
// out, even if the wider premieres have gone.
pub proof fn no_booking_takes_the_city_unnoticed(
  film: Film,
  festival: Festival,
  sections: List<Section>,
  today: Day,
  booking: Screening,
) {
  require film.screenings.has(booking) and festival.counting.counts(booking)
  require booking.place == :venue(:city(festival.host))
  require booking.day is some(day) and today <= day <= film.proposed
  require every other in film.screenings {
    if other.day is some(day) and day < today {
      other.place.presence_in(:city(festival.host), festival.as_host()) != :inside
    }
  }

  spec in_city = Premiere {
    area: :within(:city(festival.host)),
    counting: festival.counting,
    host: festival.as_host(),
  }

  // The prover can't tell that comparing two cities' names won't run out of memory.
  require every other in film.screenings { in_city.effect_of(other, film.proposed) returns _ }

  claim any concern in concerns.find(film, festival, sections, today) {
    concern is :clash(named, _) and named == booking
  }

  spec stake = concerns.Stake { premiere: in_city, section: none }
  prove concerns_spec.is_clash(booking, stake, film, festival, sections, today)
}

// It isn't a city in the host's country whose name is missing or unanswered.
spec fn is_known(territory: Territory, festival: Festival) -> Bool {
  if territory is :city(city) and city.country == festival.host.country {
    city.is_named()
      and (city.is_same(festival.host) or festival.answers.meaning_of(city.name) is not none)
  } else {
    true
  }
}
