// A film's status on its proposed day: how it can be billed, and which sections can take it.
import ./festival { Festival }
import ./film { Film }
import ./premiere { Premiere, Standing }
import ./section { Section }
import ./territory { Level }

pub table Status | label: Str {
  eligible       | "Eligible"
  review         | "Needs review"
  ineligible     | "No section"
}

// `billing` is the widest premiere that's safe to announce, and `hoped` is a wider one that's in
// doubt.
pub data Assessment {
  status: Status,
  billing: Level?,
  hoped: Level?,
  eligible: List<Section>,
  in_doubt: List<Section>,
}

// The premiere at this level, by the festival's own way of counting.
pub fn billed(festival: Festival, level: Level) -> Premiere {
  festival.premiere(level, festival.counting)
}

fn standing_at(level: Level, film: Film, festival: Festival) -> Standing {
  claim result
    == festival.premiere(level, festival.counting).standing(film.screenings, film.proposed)

  billed(festival, level).standing(film.screenings, film.proposed)
}

pub fn assess(film: Film, festival: Festival, sections: [Section]) -> Assessment {
  claim result.eligible == sections.filter(it => it.verdict(film, festival) == :met)
  claim result.in_doubt == sections.filter(it => it.verdict(film, festival) == :in_doubt)
  claim every level: Level {
    (standing_at(level, film, festival) == :holds)
      == (result.billing is some(widest) and Int(widest) <= Int(level))
  }

  claim if result.hoped is some(level) { standing_at(level, film, festival) == :in_doubt }
  claim every level: Level {
    if standing_at(level, film, festival) == :in_doubt {
      result.hoped is some(widest) and Int(widest) <= Int(level)
    }
  }

  // A doubt is never hidden, even by a section that's sure to take the film.
  spec has_doubt = (any level: Level { standing_at(level, film, festival) == :in_doubt })
    or (any it in sections { it.verdict(film, festival) == :in_doubt })
  claim (result.status == :review) == has_doubt
  claim (result.status == :eligible) == (not has_doubt and not result.eligible.is_empty())

  proof narrower_premieres_hold(film, festival)
  billing = Level.all.first_where(level => standing_at(level, film, festival) == :holds)
  hoped = Level.all.first_where(level => standing_at(level, film, festival) == :in_doubt)
  eligible = sections.filter(section => section.verdict(film, festival) == :met)
  in_doubt = sections.filter(section => section.verdict(film, festival) == :in_doubt)
  status = status_of(hoped is not none or not in_doubt.is_empty(), not eligible.is_empty())
  Assessment { status, billing, hoped, eligible, in_doubt }
}

proof fn narrower_premieres_hold(film: Film, festival: Festival) {
  spec in_country = standing_at(:country, film, festival)
  claim if standing_at(:world, film, festival) == :holds { in_country == :holds }
  claim if in_country == :holds { standing_at(:city, film, festival) == :holds }
}

table status_of(has_doubt: Bool, has_section: Bool) -> Status {
  true  | _     => :review
  false | true  => :eligible
  false | false => :ineligible
}
