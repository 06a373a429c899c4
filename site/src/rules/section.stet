// A section's conditions, and whether a film meets them.
import ./festival { Festival }
import ./film { Film, Form, Minutes, Year }
import ./names { Name }
import ./premiere { Standing }
import ./screening { Counting }
import ./territory { Level }

// A home film has the festival's country among those that produced it.
pub type Origin = anywhere | home | abroad

pub type Rule =
  // Films of this origin have to be a premiere at this level. It asks nothing of the others.
  | premiere(level: Level, origin: Origin)
  | at_least(Minutes)
  | at_most(Minutes)
  | form(Form)
  | not_form(Form)
  | made(Origin)
  | finished_since(Year)

pub data Condition { key id: Int, rule: Rule }

pub data Section { key id: Int, name: Name, counting: Counting, conditions: List<Condition> = [] }

pub fn Section.asks_for_region(self) -> Bool {
  @conditions.any(it => it.rule is :premiere(:region, _))
}

pub type Verdict = met | in_doubt | unmet

// A missing fact, whose every answer would fail one condition or another.
pub type Impasse = origin | running_time

pub fn Section.verdict(self, film: Film, festival: Festival) -> Verdict {
  claim (result == :met) == every it in @conditions { @check(it.rule, film, festival) == :met }
  claim (result == :unmet)
    == (@impasse(film, festival) is not none
      or any it in @conditions { @check(it.rule, film, festival) == :unmet })

  verdicts = @conditions.map(condition => @check(condition.rule, film, festival))
  if verdicts.has(:unmet) or @impasse(film, festival) is not none { return :unmet }
  if verdicts.has(:in_doubt) { :in_doubt } else { :met }
}

pub fn Section.impasse(self, film: Film, festival: Festival) -> Impasse? {
  claim if result == :origin { film.details.countries.is_empty() }
  claim if result == :running_time { film.details.minutes is none }

  if film.details.countries.is_empty()
      and @refuses_as(:home, film, festival)
      and @refuses_as(:abroad, film, festival) {
    return :origin
  }

  if film.details.minutes is none and @has_crossed_limits() { :running_time } else { none }
}

fn Section.refuses_as(self, origin: Origin, film: Film, festival: Festival) -> Bool {
  @conditions.any(condition => match condition.rule {
    :made(asked) => asked != :anywhere and asked != origin
    :premiere(level, asked) => {
      needed = if origin == :home { level.for_home_film() } else { level }
      (asked == :anywhere or asked == origin) and @standing(needed, film, festival) == :lost
    }
    else => false
  })
}

// The premiere that this film needs, for a condition that asks for one at this level.
pub fn needed_level(level: Level, film: Film, festival: Festival) -> Level {
  if festival.is_home_of(film) { level.for_home_film() } else { level }
}

// A premiere that isn't there can't be promised.
fn Section.standing(self, level: Level, film: Film, festival: Festival) -> Standing {
  festival.standing(level, @counting, film) else :lost
}

fn Section.has_crossed_limits(self) -> Bool {
  @conditions.any(
    low => @conditions.any(
      high => low.rule is :at_least(least) and high.rule is :at_most(most) and most < least
    )
  )
}

pub fn Section.check(self, rule: Rule, film: Film, festival: Festival) -> Verdict {
  // A premiere that holds is enough, wherever the film was made. To be shut out, the film has to be
  // known both to need the premiere and to have lost it.
  claim if rule is :premiere(level, origin) {
    asked = origin.fits(film, festival)
    is_home = film.details.countries.has(festival.host.country)
    needed = if level == :international and is_home { Level.world } else { level }
    found = festival.premiere(needed, @counting, film)?.standing(film.screenings, film.proposed)
    (result == :met) == (asked == :unmet or found == :holds)
      and (result == :unmet) == (asked == :met and found is some(:lost) | none)
  }

  claim match (rule, film.details.minutes, film.details.year) {
    (:at_least(least), some(minutes), _) => result == firmly(least <= minutes)
    (:at_most(most), some(minutes), _) => result == firmly(minutes <= most)
    (:finished_since(first), _, some(year)) => result == firmly(first <= year)
    (:at_least(_) | :at_most(_), none, _) | (:finished_since(_), _, none) => result == :in_doubt
    (:form(form), _, _) => result == firmly(film.details.form == form)
    (:not_form(form), _, _) => result == firmly(film.details.form != form)
    (:made(origin), _, _) => result == origin.fits(film, festival)
    (:premiere(_, _), _, _) => true
  }

  details = film.details
  match rule {
    :premiere(level, origin) => {
      standing = @standing(needed_level(level, film, festival), film, festival)
      match (origin.fits(film, festival), standing) {
        (:unmet, _) | (_, :holds) => :met
        (:met, :lost) => :unmet
        else => :in_doubt
      }
    }
    :at_least(least) => verdict_of(details.minutes.map(minutes => minutes >= least))
    :at_most(most) => verdict_of(details.minutes.map(minutes => minutes <= most))
    :form(form) => verdict_of(details.form == form)
    :not_form(form) => verdict_of(details.form != form)
    :made(origin) => origin.fits(film, festival)
    :finished_since(first) => verdict_of(details.year.map(year => year >= first))
  }
}

pub fn Origin.fits(self, film: Film, festival: Festival) -> Verdict {
  spec made_in = film.details.countries
  claim result == match self {
    :anywhere => Verdict.met
    _ if made_in.size == 0 => :in_doubt
    :home => firmly(any country in made_in { country == festival.host.country })
    :abroad => firmly(every country in made_in { country != festival.host.country })
  }

  countries = film.details.countries
  if self == :anywhere { return :met }
  if countries.is_empty() { return :in_doubt }
  verdict_of(countries.has(festival.host.country) == (self == :home))
}

// The claims don't use verdict_of, so that a slip there can't change them too.
spec fn firmly(is_met: Bool) -> Verdict {
  if is_met { :met } else { :unmet }
}

table verdict_of(is_met: Bool?) -> Verdict {
  some(true)  => :met
  some(false) => :unmet
  none        => :in_doubt
}
