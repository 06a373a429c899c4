// What has to be chased, for the claims in concerns.stet. Nothing here calls the code there, so
// that one slip can't change both.
import ./answers { Question }
import ./concerns { Concern, Fact, Stake }
import ./days { Day }
import ./festival { Festival }
import ./film { Film }
import ./names
import ./screening { Screening }
import ./section { Rule, Section }
import ./territory { Level }

// The festival bills the film by this premiere, or a section that could take it may ask for it.
pub spec fn is_at_stake(stake: Stake, film: Film, festival: Festival, sections: [Section]) -> Bool {
  level = level_of(stake)
  is_home = film.details.countries.has(festival.host.country)
  name = stake.section
    else return identical(some(stake.premiere), festival.premiere(level, festival.counting, film))
  any section in sections {
    section.name == name
      and identical(some(stake.premiere), festival.premiere(level, section.counting, film))
      and section.verdict(film, festival) != :unmet
      and any it in section.conditions {
        it.rule is :premiere(asked, origin)
          and level == (if asked == :international and is_home { Level.world } else { asked })
          and origin.fits(film, festival) != :unmet
      }
  }
}

pub spec fn level_of(stake: Stake) -> Level {
  match stake.premiere.area {
    :within(:world) => :world
    :abroad(_) => :international
    :region(_) => :region
    :within(:country(_)) => :country
    :within(:city(_)) => :city
  }
}

pub spec fn is_as_early(stake: Stake, other: Stake) -> Bool {
  Int(level_of(stake)) <= Int(level_of(other))
}

// The booking would spoil a premiere that the past screenings have left at stake.
pub spec fn is_clash(
  booking: Screening,
  stake: Stake,
  film: Film,
  festival: Festival,
  sections: [Section],
  today: Day,
) -> Bool {
  so_far = Film { ..film, screenings: film.screenings.filter(other => other.is_past(today)) }
  film.screenings.has(booking)
    and is_at_stake(stake, so_far, festival, sections)
    and stake.premiere.effect_of(booking, film.proposed) == :spoils
    and every other in film.screenings {
      not other.is_past(today) or stake.premiere.effect_of(other, film.proposed) != :spoils
    }
}

// Each booking that clashes is named, with the first premiere that it would spoil.
pub spec fn has_every_clash(
  found: [Concern],
  film: Film,
  festival: Festival,
  sections: [Section],
  today: Day,
) -> Bool {
  every booking in film.screenings {
    every stake: Stake {
      if is_clash(booking, stake, film, festival, sections, today) {
        any it in found {
          it is :clash(named, first) and named == booking and is_as_early(first, stake)
        }
      }
    }
  }
}

pub spec fn is_in_doubt(stake: Stake, film: Film, festival: Festival, sections: [Section]) -> Bool {
  is_at_stake(stake, film, festival, sections)
    and stake.premiere.standing(film.screenings, film.proposed) == :in_doubt
}

// The screening leaves a premiere that's at stake in doubt.
spec fn raises_doubt(
  screening: Screening,
  stake: Stake,
  film: Film,
  festival: Festival,
  sections: [Section],
) -> Bool {
  film.screenings.has(screening)
    and is_in_doubt(stake, film, festival, sections)
    and stake.premiere.effect_of(screening, film.proposed) == :may_spoil
}

// Its date or place has to be found. If it has a date and an unanswered name, the name is asked
// about instead. An international premiere never asks where one was, if its country is known.
pub spec fn is_vague(
  screening: Screening,
  stake: Stake,
  film: Film,
  festival: Festival,
  sections: [Section],
) -> Bool {
  raises_doubt(screening, stake, film, festival, sections)
    and (screening.day is none or screening.place.questions(festival.as_host()).is_empty())
    and (level_of(stake) != :international
      or screening.day is none
      or screening.place is :venue(:world))
}

pub spec fn has_every_vague(
  found: [Concern],
  film: Film,
  festival: Festival,
  sections: [Section],
) -> Bool {
  every screening in film.screenings {
    every stake: Stake {
      if is_vague(screening, stake, film, festival, sections) {
        any it in found {
          it is :vague(named, first) and named == screening and is_as_early(first, stake)
        }
      }
    }
  }
}

// The screening has this unanswered name, and leaves a premiere for the host city in doubt.
pub spec fn is_open_question(
  question: Question,
  screening: Screening,
  stake: Stake,
  film: Film,
  festival: Festival,
  sections: [Section],
) -> Bool {
  raises_doubt(screening, stake, film, festival, sections)
    and level_of(stake) == :city
    and screening.place.questions(festival.as_host()).has(question)
}

// Each such name is asked about.
pub spec fn has_every_question(
  found: [Concern],
  film: Film,
  festival: Festival,
  sections: [Section],
) -> Bool {
  every screening in film.screenings {
    every question in screening.place.questions(festival.as_host()) {
      every stake: Stake {
        if is_open_question(question, screening, stake, film, festival, sections) {
          asks_about(found, question)
        }
      }
    }
  }
}

// In any of its spellings.
pub spec fn asks_about(found: [Concern], question: Question) -> Bool {
  any it in found {
    it is :unanswered(asked, _, _) and names.key(asked.name) == names.key(question.name)
  }
}

pub spec fn is_needed(fact: Fact, film: Film, festival: Festival, sections: [Section]) -> Bool {
  is_billing_in_doubt = festival.standing(:international, festival.counting, film) == :in_doubt
  (fact == :countries and film.details.countries.size == 0 and is_billing_in_doubt)
    or any section in sections { waits_for(section, fact, film, festival) }
}

// The section could still take the film, and has a condition that's in doubt without this fact.
pub spec fn waits_for(section: Section, fact: Fact, film: Film, festival: Festival) -> Bool {
  section.verdict(film, festival) != :unmet and any it in section.conditions {
    section.check(it.rule, film, festival) == :in_doubt and lacks(film, fact, it.rule)
  }
}

spec fn lacks(film: Film, fact: Fact, rule: Rule) -> Bool {
  match fact {
    :minutes => film.details.minutes is none and rule is :at_least(_) | :at_most(_)
    :year => film.details.year is none and rule is :finished_since(_)
    :countries => film.details.countries.size == 0
      and rule is :made(:home | :abroad)
        | :premiere(_, :home | :abroad)
        | :premiere(:international, _)
  }
}
