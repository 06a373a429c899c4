// The sentences that explain a verdict.
import locale
import ./rules/festival { Festival }
import ./rules/film { Film }
import ./rules/premiere { Effect, Premiere }
import ./rules/screening { Screening }
import ./rules/section { Origin, Rule, Section, needed_level }
import ./rules/territory { City, Level }
import ./wording

pub fn requirement(rule: Rule, festival: Festival) -> Text {
  host = festival.host
  match rule {
    :premiere(level, :anywhere) => wording.premiere_at(level, festival)
    :premiere(level, origin) =>
      "{wording.premiere_at(level, festival)}, if made {made(origin, host)}"
    :at_least(minutes) => "At least {minutes} min"
    :at_most(minutes) => "At most {minutes} min"
    :form(form) => "Is {form.noun}"
    :not_form(form) => "Isn't {form.noun}"
    :made(origin) => "Made {made(origin, host)}"
    :finished_since(year) => "Completed in {year} or later"
  }
}

pub fn made(origin: Origin, host: City) -> Text {
  match origin {
    :anywhere => "anywhere"
    :home => "in {host.country}"
    :abroad => "outside {host.country}"
  }
}

// Says what it is about the film that decides this rule.
pub fn finding(section: Section, rule: Rule, film: Film, festival: Festival) -> Text {
  details = film.details
  match rule {
    :premiere(level, origin) => {
      about_premiere = for_condition(section, level, film, festival)
      needs_countries = level == :international
        and details.countries.is_empty()
        and section.check(rule, film, festival) == :in_doubt
      match origin.fits(film, festival) {
        :met if not needs_countries => about_premiere
        :met | :in_doubt => "{about_premiere} {production(film)}"
        :unmet => "This isn't asked of it."
      }
    }
    :at_least(_) | :at_most(_) =>
      details.minutes.map(it => "It runs {it} min.") else "Its running time isn't known."
    :form(_) | :not_form(_) => "It's {details.form.noun}."
    :made(_) => production(film)
    :finished_since(_) =>
      details.year.map(it => "It was completed in {it}.") else "Its year isn't known."
  }
}

// Says why a section refuses the film, if no one condition does.
pub fn impasse(section: Section, film: Film, festival: Festival) -> Text? {
  if section.conditions.any(it => section.check(it.rule, film, festival) == :unmet) { return none }
  match try section.impasse(film, festival) {
    :origin => "Wherever it was made, it misses one of the conditions."
    :running_time => "No running time is within this section's limits."
  }
}

fn production(film: Film) -> Text {
  countries = film.details.countries.map(country => Text(country))
  if countries.is_empty() { return "Its country of production isn't known." }
  "It was made in {locale.list(countries)}."
}

fn for_condition(section: Section, level: Level, film: Film, festival: Festival) -> Text {
  needed = needed_level(level, film, festival)
  premiere = festival.premiere(needed, section.counting, film)
    else panic("no section asks for a premiere that isn't there")
  found = for_premiere(premiere, film)
  if needed == level { found } else { "A home film needs its world premiere. {found}" }
}

pub fn for_card(premiere: Premiere, film: Film) -> Text {
  reason = obstacle(premiere, film) else return limit(premiere, film)
  needs_countries =
    premiere.area == :abroad([]) and premiere.standing(film.screenings, film.proposed) == :in_doubt
  if needs_countries { "{reason} {production(film)}" } else { reason }
}

// Says why a home film has no international premiere.
pub fn home_film(film: Film) -> Text { "A home film has none. {production(film)}" }

fn for_premiere(premiere: Premiere, film: Film) -> Text {
  if obstacle(premiere, film) is some(sentence) { return sentence }
  :until(last) = premiere.deadline(film.screenings) else return "It holds on any day."
  "It holds until {wording.day(last)}."
}

// Names the screening that costs the film this premiere or puts it in doubt, if there is one.
fn obstacle(premiere: Premiere, film: Film) -> Text? {
  if earliest(:spoils, premiere, film) is some(first) {
    return "Spoiled by {wording.summary(first)}."
  }

  "{wording.summary(try earliest(:may_spoil, premiere, film))} may spoil it."
}

// For a premiere that holds, names the screening that would end it.
fn limit(premiere: Premiere, film: Film) -> Text {
  next = earliest(:harmless, premiere, film) else return "No screening on record counts against it."
  "It has to come before {wording.summary(next)}."
}

fn earliest(effect: Effect, premiere: Premiere, film: Film) -> Screening? {
  film.screenings
    .filter(
      other => premiere.may_count(other) and premiere.effect_of(other, film.proposed) == effect
    )
    .min_by(other => other.order())
}
