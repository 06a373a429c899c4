// A film's status on its proposed day: how it can be billed, and which sections can take it.
import ./festival { Festival }
import ./film { Film }
import ./premiere { Premiere, Standing }
import ./section { Section }
import ./territory { Level }

pub table Status | label: Str {
  eligible       | "Eligible"
  review         | "Needs review"
  ineligible     | "No section"
}

// `billing` is the first premiere that's safe to announce, and `hoped` is the first that's in
// doubt, unless that comes later.
pub data Assessment {
  status: Status,
  billing: Level?,
  hoped: Level?,
  eligible: List<Section>,
  in_doubt: List<Section>,
}

// The premiere at this level, by the festival's own way of counting.
pub fn billed(festival: Festival, level: Level, film: Film) -> Premiere? {
  festival.premiere(level, festival.counting, film)
}

fn standing_at(level: Level, film: Film, festival: Festival) -> Standing? {
  claim result
    == festival.premiere(level, festival.counting, film)?.standing(film.screenings, film.proposed)

  festival.standing(level, festival.counting, film)
}

pub fn assess(film: Film, festival: Festival, sections: [Section]) -> Assessment {
  claim result.eligible == sections.filter(it => it.verdict(film, festival) == :met)
  claim result.in_doubt == sections.filter(it => it.verdict(film, festival) == :in_doubt)
  claim if result.billing is some(level) { standing_at(level, film, festival) == :holds }
  claim every level: Level {
    if standing_at(level, film, festival) == :holds { is_by(result.billing, level) }
  }

  // Whatever a film is billed as, the country's and the city's premieres hold if they come later.
  claim if is_by(result.billing, :country) { standing_at(:country, film, festival) == :holds }
  claim if is_by(result.billing, :city) { standing_at(:city, film, festival) == :holds }

  claim if result.hoped is some(level) {
    standing_at(level, film, festival) == :in_doubt and not is_by(result.billing, level)
  }

  claim every level: Level {
    if standing_at(level, film, festival) == :in_doubt {
      is_by(result.hoped, level) or is_by(result.billing, level)
    }
  }

  // A doubt is never hidden, even by a section that's sure to take the film.
  spec has_doubt = (any level: Level { standing_at(level, film, festival) == :in_doubt })
    or (any it in sections { it.verdict(film, festival) == :in_doubt })
  claim (result.status == :review) == has_doubt
  claim (result.status == :eligible) == (not has_doubt and not result.eligible.is_empty())

  proof narrower_premieres_hold(film, festival)
  standings = Level.all.map(level => standing_at(level, film, festival))
  prove every level: Level { standings[Int(level)] == standing_at(level, film, festival) }
  billing = Level.all.first_where(level => standings[Int(level)] == :holds)
  doubted = Level.all.first_where(level => standings[Int(level)] == :in_doubt)
  prove if is_by(billing, :country) { standing_at(:country, film, festival) == :holds } by {
    cases billing else Level.city
  }

  comes_later = (billing, doubted) is (some(sure), some(unsure)) and Int(sure) < Int(unsure)
  hoped = if comes_later { none } else { doubted }
  eligible = sections.filter(section => section.verdict(film, festival) == :met)
  in_doubt = sections.filter(section => section.verdict(film, festival) == :in_doubt)
  status = status_of(doubted is not none or not in_doubt.is_empty(), not eligible.is_empty())
  Assessment { status, billing, hoped, eligible, in_doubt }
}

// There is such a premiere, and it's at this level or an earlier one.
spec fn is_by(found: Level?, level: Level) -> Bool {
  found is some(first) and Int(first) <= Int(level)
}

proof fn narrower_premieres_hold(film: Film, festival: Festival) {
  spec in_country = standing_at(:country, film, festival)
  claim if standing_at(:world, film, festival) == :holds { in_country == :holds }
  claim if standing_at(:international, film, festival) == :holds { in_country == :holds }
  claim if standing_at(:region, film, festival) == :holds { in_country == :holds }
  claim if in_country == :holds { standing_at(:city, film, festival) == :holds }
}

table status_of(has_doubt: Bool, has_section: Bool) -> Status {
  true  | _     => :review
  false | true  => :eligible
  false | false => :ineligible
}
