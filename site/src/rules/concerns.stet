// What a programmer has to chase for a film: bookings to move, and facts to find out.
import ./assessment
import ./days { Day }
import ./festival { Festival }
import ./film { Film }
import ./names { Name }
import ./premiere { Premiere }
import ./screening { Screening }
import ./section { Rule, Section }
import ./territory { Level }

pub table Fact | label: Str {
  minutes      | "running time"
  year         | "year of completion"
  countries    | "country of production"
}

// A premiere that's worth keeping. `section` names the one that asks for it, or is none if it's the
// festival's billing.
pub data Stake { premiere: Premiere, section: Name? }

// The stake is the widest premiere that the screening threatens.
pub type Concern =
  | clash(booking: Screening, stake: Stake)
  | vague(screening: Screening, stake: Stake)
  | missing(Fact)

pub fn find(film: Film, festival: Festival, sections: [Section], today: Day) -> List<Concern> {
  clashes(film, festival, sections, today)
    + vague_screenings(film, festival, sections)
    + missing_facts(film, festival, sections)
}

fn clashes(film: Film, festival: Festival, sections: [Section], today: Day) -> List<Concern> {
  // A section that's lost only through bookings can be won back, so it's still at stake.
  unbooked = Film { ..film, screenings: film.screenings.filter(other => other.is_past(today)) }
  stakes = at_stake(unbooked, festival, sections)
  film.screenings.filter_map(booking => {
    spoiled = try stakes.first_where(
      it => it.premiere.clashes(film.screenings, film.proposed, today).has(booking)
    )
    Concern.clash(booking, spoiled)
  })
}

fn vague_screenings(film: Film, festival: Festival, sections: [Section]) -> List<Concern> {
  doubtful = at_stake(film, festival, sections)
    .filter(stake => stake.premiere.standing(film.screenings, film.proposed) == :in_doubt)
  film.screenings.filter_map(screening => {
    threatened =
      try doubtful.first_where(it => it.premiere.effect_of(screening, film.proposed) == :may_spoil)
    Concern.vague(screening, threatened)
  })
}

fn missing_facts(film: Film, festival: Festival, sections: [Section]) -> List<Concern> {
  var needed = Set<Fact>()
  for section in sections {
    if section.verdict(film, festival) != :in_doubt { continue }
    for condition in section.conditions {
      if section.check(condition.rule, film, festival) != :in_doubt { continue }
      if fact_needed(condition.rule, film, festival) is some(fact) { needed.add(fact) }
    }
  }

  Fact.all.filter(fact => needed.has(fact)).map(fact => Concern.missing(fact))
}

// Returns the fact whose absence leaves this rule in doubt, or none if a screening is to blame.
fn fact_needed(rule: Rule, film: Film, festival: Festival) -> Fact? {
  match rule {
    :at_least(_) | :at_most(_) => :minutes
    :finished_since(_) => :year
    :made(origin) | :premiere(_, origin) => if origin.fits(film, festival) == :in_doubt {
      :countries
    } else {
      none
    }
    :form(_) | :not_form(_) => none
  }
}

// Returns the premieres that the film is billed by, and those that a section which could still take
// it asks for. The widest come first.
fn at_stake(film: Film, festival: Festival, sections: [Section]) -> List<Stake> {
  open = sections.filter(section => section.verdict(film, festival) != :unmet)
  var stakes = List<Stake>()
  for level in Level.all {
    stakes.push(Stake { premiere: assessment.billed(festival, level), section: none })
    for section in open {
      if asks_for(section, level, film, festival) {
        premiere = festival.premiere(level, section.counting)
        stakes.push(Stake { premiere, section: section.name })
      }
    }
  }

  stakes
}

fn asks_for(section: Section, level: Level, film: Film, festival: Festival) -> Bool {
  section.conditions.any(condition => {
    condition.rule is :premiere(asked, origin)
      and asked == level
      and origin.fits(film, festival) != :unmet
  })
}
