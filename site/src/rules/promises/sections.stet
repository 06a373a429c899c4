// A section takes no film that lacks its premiere, and keeps none waiting that it could never take.
import ../festival { Festival }
import ../film { Details, Film }
import ../screening { Screening }
import ../section { Condition, Origin, Section }
import ../territory { Country, Level }
import ./terms { could_come_first }

// A film that a section takes has every premiere that the section asks of it.
pub proof fn an_eligible_film_has_its_premiere(
  section: Section,
  condition: Condition,
  film: Film,
  festival: Festival,
  level: Level,
) {
  spec is_home = film.details.countries.has(festival.host.country)

  require section.conditions.has(condition) and section.verdict(film, festival) == :met
  require condition.rule == :premiere(level, :anywhere)
    or condition.rule == :premiere(level, if is_home { :home } else { :abroad })

  spec needed = if level == :international and is_home { Level.world } else { level }
  claim festival.standing(needed, section.counting, film) == :holds
}

// However a section is set up, if it promises a premiere it takes no film that the host city's
// public could already have seen in a cinema.
pub proof fn no_premiere_for_a_film_the_town_has_seen(
  section: Section,
  condition: Condition,
  film: Film,
  festival: Festival,
  seen: Screening,
) {
  require section.conditions.has(condition) and condition.rule is :premiere(_, :anywhere)
  require film.screenings.has(seen) and seen.place == :venue(:city(festival.host))
  require not seen.is_private and not seen.is_unfinished
  require could_come_first(seen, film)
  claim section.verdict(film, festival) != :met
}

// No film-maker is asked where a film was made by a section that would refuse it either way.
pub proof fn no_section_waits_for_an_origin_that_cannot_help(
  section: Section,
  film: Film,
  festival: Festival,
  home: Film,
  foreign: Film,
) {
  require film.details.countries.is_empty()
  require identical(home, Film {
    ..film,
    details: Details { ..film.details, countries: home.details.countries },
  })

  require identical(foreign, Film {
    ..film,
    details: Details { ..film.details, countries: foreign.details.countries },
  })

  require Origin.home.fits(home, festival) == :met and Origin.abroad.fits(foreign, festival) == :met

  // An international premiere depends on which countries made a foreign film, and stands best if
  // they all did.
  require (every it in section.conditions { it.rule is not :premiere(:international, _) })
    or every country: Country {
      country == festival.host.country or foreign.details.countries.has(country)
    }

  require section.verdict(home, festival) == :unmet and section.verdict(foreign, festival) == :unmet
  claim section.verdict(film, festival) == :unmet

  prove every level: Level {
    if level != :international {
      stood = festival.standing(level, section.counting, film)
      festival.standing(level, section.counting, home) == stood
        and festival.standing(level, section.counting, foreign) == stood
    }
  }

  prove if (every country: Country {
    country == festival.host.country or foreign.details.countries.has(country)
  }) and festival.standing(:international, section.counting, foreign) == :lost {
    festival.standing(:international, section.counting, film) == :lost
  }
}
