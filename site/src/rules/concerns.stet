// What a programmer has to chase for a film: bookings to move, and facts to find out.
import ./answers { Question }
import ./concerns_spec {
  asks_about, has_every_clash, has_every_question, has_every_vague, is_as_early, is_at_stake,
  is_clash, is_in_doubt, is_needed, is_open_question, is_vague, level_of, waits_for,
}
import ./days { Day }
import ./festival { Festival }
import ./film { Film }
import ./names { Name }
import ./premiere { Premiere }
import ./screening { Screening }
import ./section { Rule, Section, needed_level }
import ./territory { Level }

pub table Fact | label: Str {
  minutes      | "running time"
  year         | "year of completion"
  countries    | "country of production"
}

// A premiere that's worth keeping. `section` names the one that asks for it, or is none if it's the
// festival's billing.
pub data Stake { premiere: Premiere, section: Name? }

// The stake is the first premiere that the screening threatens.
pub type Concern =
  | clash(booking: Screening, stake: Stake)
  | vague(screening: Screening, stake: Stake)
  | unanswered(question: Question, screening: Screening, stake: Stake)
  | missing(Fact)

pub fn find(film: Film, festival: Festival, sections: [Section], today: Day) -> List<Concern> {
  // Nothing is raised without cause.
  claim every concern in result {
    match concern {
      :clash(booking, stake) => is_clash(booking, stake, film, festival, sections, today)
      :vague(screening, stake) => is_vague(screening, stake, film, festival, sections)
      :unanswered(question, screening, stake) =>
        is_open_question(question, screening, stake, film, festival, sections)
      :missing(fact) => is_needed(fact, film, festival, sections)
    }
  }

  // Nothing is left out.
  claim has_every_clash(result, film, festival, sections, today)
  claim has_every_vague(result, film, festival, sections)
  claim has_every_question(result, film, festival, sections)
  claim every fact: Fact {
    if is_needed(fact, film, festival, sections) { result.has(:missing(fact)) }
  }

  clashes(film, festival, sections, today)
    + vague_screenings(film, festival, sections)
    + open_questions(film, festival, sections)
    + missing_facts(film, festival, sections)
}

fn clashes(film: Film, festival: Festival, sections: [Section], today: Day) -> List<Concern> {
  claim every it in result {
    it is :clash(booking, stake) and is_clash(booking, stake, film, festival, sections, today)
  }

  claim has_every_clash(result, film, festival, sections, today)

  // A section that's lost only through bookings can be won back, so it's still at stake.
  unbooked = Film { ..film, screenings: film.screenings.filter(other => other.is_past(today)) }
  stakes = at_stake(unbooked, festival, sections)
  film.screenings.filter_map(booking => {
    spoiled = try stakes.first_where(
      it => it.premiere.clashes(film.screenings, film.proposed, today).has(booking)
    )
    Concern.clash(booking, spoiled)
  })
}

fn vague_screenings(film: Film, festival: Festival, sections: [Section]) -> List<Concern> {
  claim every it in result {
    it is :vague(screening, stake) and is_vague(screening, stake, film, festival, sections)
  }

  claim has_every_vague(result, film, festival, sections)

  doubtful = in_doubt(film, festival, sections)
  film.screenings.filter_map(screening => {
    threatened = try doubtful.first_where(it => is_to_blame(screening, it.premiere, film.proposed))
    has_no_question = screening.place.questions(festival.as_host()).is_empty()
    if screening.day is none or has_no_question {
      Concern.vague(screening, threatened)
    } else {
      none
    }
  })
}

// If a screening's date and country are known, an international premiere waits only for the film's
// own countries.
fn is_to_blame(screening: Screening, premiere: Premiere, day: Day) -> Bool {
  is_pinned_down = screening.day is not none and screening.place != :venue(:world)
  premiere.effect_of(screening, day) == :may_spoil
    and not (premiere.area is :abroad(_) and is_pinned_down)
}

// A name is asked about once, however many of the film's screenings have it.
fn open_questions(film: Film, festival: Festival, sections: [Section]) -> List<Concern> {
  claim every it in result {
    it is :unanswered(question, screening, stake)
      and is_open_question(question, screening, stake, film, festival, sections)
  }

  claim has_every_question(result, film, festival, sections)

  // Most films have none, and it's slow to find what's at stake.
  if film.screenings.all(it => it.place.questions(festival.as_host()).is_empty()) { return [] }

  doubtful = in_doubt(film, festival, sections)
  raised =
    film.screenings.flat_map(screening => questions_raised(screening, doubtful, film, festival))
  prove every screening in film.screenings {
    every question in screening.place.questions(festival.as_host()) {
      every stake: Stake {
        if is_open_question(question, screening, stake, film, festival, sections) {
          asks_about(raised, question)
        }
      }
    }
  } by {
    prove every it in questions_raised(screening, doubtful, film, festival) {
      any other in raised { identical(other, it) }
    }
  }

  first_for_each_name(raised)
}

fn questions_raised(
  screening: Screening,
  doubtful: [Stake],
  film: Film,
  festival: Festival,
) -> List<Concern> {
  spec asked = screening.place.questions(festival.as_host())
  claim every it in result {
    it is :unanswered(question, named, stake)
      and asked.has(question)
      and identical(named, screening)
      and (any other in doubtful { identical(other, stake) })
      and level_of(stake) == :city
      and stake.premiere.effect_of(screening, film.proposed) == :may_spoil
  }

  claim every stake in doubtful {
    if level_of(stake) == :city
        and stake.premiere.effect_of(screening, film.proposed) == :may_spoil {
      every question in asked {
        any it in result { name_asked(it) == names.key(question.name) }
      }
    }
  }

  threatened = doubtful.first_where(
    it => it.premiere.area is :within(:city(_))
      and it.premiere.effect_of(screening, film.proposed) == :may_spoil
  ) else return []
  screening.place.questions(festival.as_host())
    .map(question => Concern.unanswered(question, screening, threatened))
}

fn first_for_each_name(raised: [Concern]) -> List<Concern> {
  claim every kept in result {
    any it in raised { identical(it, kept) }
  }

  claim every it in raised {
    any kept in result { name_asked(kept) == name_asked(it) }
  }

  var kept = List<Concern>()
  for concern in raised {
    if not kept.any(it => name_asked(it) == name_asked(concern)) { kept.push(concern) }
  }

  kept
}

fn name_asked(concern: Concern) -> Text? {
  if concern is :unanswered(question, _, _) { names.key(question.name) } else { none }
}

// Returns the premieres at stake that are in doubt. They're in order of billing.
fn in_doubt(film: Film, festival: Festival, sections: [Section]) -> List<Stake> {
  claim every stake in result { is_in_doubt(stake, film, festival, sections) }
  claim every stake: Stake {
    if is_in_doubt(stake, film, festival, sections) {
      any it in result { identical(it, stake) }
    }
  }

  claim every later in 0..result.size {
    every earlier in 0..later { is_as_early(result[earlier], result[later]) }
  }

  at_stake(film, festival, sections)
    .filter(stake => stake.premiere.standing(film.screenings, film.proposed) == :in_doubt)
}

fn missing_facts(film: Film, festival: Festival, sections: [Section]) -> List<Concern> {
  claim every it in result { it is :missing(_) }
  claim every fact: Fact {
    result.has(:missing(fact)) == is_needed(fact, film, festival, sections)
  }

  var needed = sections.flat_map(section => facts_needed(section, film, festival))
  prove every fact: Fact {
    needed.has(fact) == any section in sections { waits_for(section, fact, film, festival) }
  }

  if billing_needs_countries(film, festival) { needed.push(:countries) }
  Fact.all.filter(fact => needed.has(fact)).map(fact => Concern.missing(fact))
}

pub fn billing_needs_countries(film: Film, festival: Festival) -> Bool {
  film.details.countries.is_empty()
    and festival.standing(:international, festival.counting, film) == :in_doubt
}

fn facts_needed(section: Section, film: Film, festival: Festival) -> List<Fact> {
  claim every fact: Fact { result.has(fact) == waits_for(section, fact, film, festival) }

  if section.verdict(film, festival) != :in_doubt { return [] }
  section.conditions
    .filter(it => section.check(it.rule, film, festival) == :in_doubt)
    .filter_map(it => fact_needed(it.rule, film, festival))
}

// Returns the fact whose absence leaves this rule in doubt, or none if a screening is to blame.
fn fact_needed(rule: Rule, film: Film, festival: Festival) -> Fact? {
  match rule {
    :at_least(_) | :at_most(_) => :minutes
    :finished_since(_) => :year
    :premiere(:international, _) if film.details.countries.is_empty() => :countries
    :made(origin) | :premiere(_, origin) => if origin.fits(film, festival) == :in_doubt {
      :countries
    } else {
      none
    }
    :form(_) | :not_form(_) => none
  }
}

// Returns the premieres that the film is billed by, and those that a section which could still take
// it asks for. They're in order of billing.
fn at_stake(film: Film, festival: Festival, sections: [Section]) -> List<Stake> {
  claim every stake in result { is_at_stake(stake, film, festival, sections) }
  claim every stake: Stake {
    if is_at_stake(stake, film, festival, sections) {
      any it in result { identical(it, stake) }
    }
  }

  claim every later in 0..result.size {
    every earlier in 0..later { is_as_early(result[earlier], result[later]) }
  }

  open = sections.filter(section => section.verdict(film, festival) != :unmet)
  stakes = stakes_at(:world, film, festival, open)
    + stakes_at(:international, film, festival, open)
    + stakes_at(:region, film, festival, open)
    + stakes_at(:country, film, festival, open)
    + stakes_at(:city, film, festival, open)
  prove every stake: Stake {
    if is_at_stake(stake, film, festival, open) {
      any it in stakes { identical(it, stake) }
    }
  } by {
    cases level_of(stake)
  }

  stakes
}

fn stakes_at(level: Level, film: Film, festival: Festival, open: [Section]) -> List<Stake> {
  proved require every section in open { section.verdict(film, festival) != :unmet }
  claim every stake in result {
    level_of(stake) == level and is_at_stake(stake, film, festival, open)
  }

  claim every stake: Stake {
    if level_of(stake) == level and is_at_stake(stake, film, festival, open) {
      any it in result { identical(it, stake) }
    }
  }

  billed = festival.premiere(level, festival.counting, film) else return []
  asking = open.filter(section => asks_for(section, level, film, festival))
  [Stake { premiere: billed, section: none }] + asking.map(it => Stake {
    premiere: Premiere { ..billed, counting: it.counting },
    section: it.name,
  })
}

fn asks_for(section: Section, level: Level, film: Film, festival: Festival) -> Bool {
  section.conditions.any(condition => {
    condition.rule is :premiere(asked, origin)
      and needed_level(asked, film, festival) == level
      and origin.fits(film, festival) != :unmet
  })
}
