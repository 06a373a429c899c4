// A section's conditions, and whether a film meets them.
import ./festival { Festival }
import ./film { Film, Form, Minutes, Year }
import ./names { Name }
import ./screening { Counting }
import ./territory { Level }

// A home film has the festival's country among those that produced it.
pub type Origin = anywhere | home | abroad

pub type Rule =
  // Films of this origin have to be a premiere at this level. It asks nothing of the others.
  | premiere(level: Level, origin: Origin)
  | at_least(Minutes)
  | at_most(Minutes)
  | form(Form)
  | not_form(Form)
  | made(Origin)
  | finished_since(Year)

pub data Condition { key id: Int, rule: Rule }

pub data Section { key id: Int, name: Name, counting: Counting, conditions: List<Condition> = [] }

pub type Verdict = met | in_doubt | unmet

pub fn Section.verdict(self, film: Film, festival: Festival) -> Verdict {
  claim (result == :met) == every it in @conditions { @check(it.rule, film, festival) == :met }
  claim (result == :unmet) == any it in @conditions { @check(it.rule, film, festival) == :unmet }

  verdicts = @conditions.map(condition => @check(condition.rule, film, festival))
  if verdicts.has(:unmet) { return :unmet }
  if verdicts.has(:in_doubt) { :in_doubt } else { :met }
}

pub fn Section.check(self, rule: Rule, film: Film, festival: Festival) -> Verdict {
  details = film.details
  match rule {
    :premiere(level, origin) => {
      standing = festival.premiere(level, @counting).standing(film.screenings, film.proposed)
      match (origin.fits(film, festival), standing) {
        (:unmet, _) | (_, :holds) => :met
        (:met, :lost) => :unmet
        else => :in_doubt
      }
    }
    :at_least(least) => verdict_of(details.minutes.map(minutes => minutes >= least))
    :at_most(most) => verdict_of(details.minutes.map(minutes => minutes <= most))
    :form(form) => verdict_of(details.form == form)
    :not_form(form) => verdict_of(details.form != form)
    :made(origin) => origin.fits(film, festival)
    :finished_since(first) => verdict_of(details.year.map(year => year >= first))
  }
}

pub fn Origin.fits(self, film: Film, festival: Festival) -> Verdict {
  countries = film.details.countries
  if self == :anywhere { return :met }
  if countries.is_empty() { return :in_doubt }
  verdict_of(countries.has(festival.host.country) == (self == :home))
}

table verdict_of(is_met: Bool?) -> Verdict {
  some(true)  => :met
  some(false) => :unmet
  none        => :in_doubt
}
