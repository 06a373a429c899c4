// The sentences that explain a verdict.
import locale
import ./rules/festival { Festival }
import ./rules/film { Film }
import ./rules/premiere { Effect, Premiere }
import ./rules/screening { Screening }
import ./rules/section { Origin, Rule, Section }
import ./rules/territory { City }
import ./wording

pub fn requirement(rule: Rule, host: City) -> Text {
  match rule {
    :premiere(level, :anywhere) => wording.premiere_in(host.territory(level))
    :premiere(level, origin) =>
      "{wording.premiere_in(host.territory(level))}, if made {made(origin, host)}"
    :at_least(minutes) => "At least {minutes} min"
    :at_most(minutes) => "At most {minutes} min"
    :form(form) => "Is {form.noun}"
    :not_form(form) => "Isn't {form.noun}"
    :made(origin) => "Made {made(origin, host)}"
    :finished_since(year) => "Completed in {year} or later"
  }
}

pub fn made(origin: Origin, host: City) -> Text {
  match origin {
    :anywhere => "anywhere"
    :home => "in {host.country}"
    :abroad => "outside {host.country}"
  }
}

// Says what it is about the film that decides this rule.
pub fn finding(section: Section, rule: Rule, film: Film, festival: Festival) -> Text {
  details = film.details
  match rule {
    :premiere(level, origin) => {
      about_premiere = for_premiere(festival.premiere(level, section.counting), film)
      match origin.fits(film, festival) {
        :met => about_premiere
        :in_doubt => "{about_premiere} {production(film)}"
        :unmet => "This isn't asked of it."
      }
    }
    :at_least(_) | :at_most(_) =>
      details.minutes.map(it => "It runs {it} min.") else "Its running time isn't known."
    :form(_) | :not_form(_) => "It's {details.form.noun}."
    :made(_) => production(film)
    :finished_since(_) =>
      details.year.map(it => "It was completed in {it}.") else "Its year isn't known."
  }
}

// Says why a section refuses the film, if no one condition does.
pub fn impasse(section: Section, film: Film, festival: Festival) -> Text? {
  if section.conditions.any(it => section.check(it.rule, film, festival) == :unmet) { return none }
  match try section.impasse(film, festival) {
    :origin => "Wherever it was made, it misses one of the conditions."
    :running_time => "No running time is within this section's limits."
  }
}

fn production(film: Film) -> Text {
  countries = film.details.countries.map(country => Text(country))
  if countries.is_empty() { return "Its country of production isn't known." }
  "It was made in {locale.list(countries)}."
}

fn for_premiere(premiere: Premiere, film: Film) -> Text {
  if obstacle(premiere, film) is some(sentence) { return sentence }
  :until(last) = premiere.deadline(film.screenings) else return "It holds on any day."
  "It holds until {wording.day(last)}."
}

// Names the screening that costs the film this premiere or puts it in doubt, if there is one.
pub fn obstacle(premiere: Premiere, film: Film) -> Text? {
  if earliest(:spoils, premiere, film) is some(first) {
    return "Spoiled by {wording.summary(first)}."
  }

  "{wording.summary(try earliest(:may_spoil, premiere, film))} may spoil it."
}

// For a premiere that holds, names the screening that would end it.
pub fn limit(premiere: Premiere, film: Film) -> Text {
  next = earliest(:harmless, premiere, film) else return "No screening on record counts against it."
  "It has to come before {wording.summary(next)}."
}

fn earliest(effect: Effect, premiere: Premiere, film: Film) -> Screening? {
  film.screenings
    .filter(
      other => premiere.may_count(other) and premiere.effect_of(other, film.proposed) == effect
    )
    .min_by(other => other.order())
}
