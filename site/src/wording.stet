// How the page writes dates, places and premieres.
import locale
import time { DayNumber }
import ./rules/answers { Meaning, Question }
import ./rules/days
import ./rules/festival { Festival }
import ./rules/film { Details }
import ./rules/premiere { Deadline, Standing }
import ./rules/region { Region }
import ./rules/release { Reach }
import ./rules/screening { Counting, Place, Screening }
import ./rules/territory { Country, Level, Territory }

pub fn day(number: DayNumber) -> Text { locale.date(days.date(number)) }

pub fn name_of(territory: Territory) -> Text {
  match territory {
    :world => "World"
    :country(country) => country
    :city(city) => city.name
  }
}

pub fn premiere_at(level: Level, festival: Festival) -> Text {
  "{festival.name_at(level)} premiere"
}

// The standing and the latest day of a premiere that the film doesn't have.
pub const not_applicable = "Doesn't apply"

pub table standing(found: Standing) -> Str {
  :holds    => "Holds"
  :in_doubt => "In doubt"
  :lost     => "Lost"
}

pub fn latest_day(deadline: Deadline) -> Text { latest_day_by(deadline, day) }

pub fn latest_day_by(deadline: Deadline, write: fn(DayNumber) -> Text) -> Text {
  match deadline {
    :open => "No limit"
    :until(last) => write(last)
    :unknown(some(last)) => "{write(last)} at best"
    :unknown(none) => "Unknown"
  }
}

pub fn credits(details: Details) -> Text {
  parts: List<Text> = [
    details.director,
    details.form.label,
    details.minutes.map(minutes => "{minutes} min") else "",
  ]
  parts.filter(part => not part.is_empty()).join(" · ")
}

pub fn full_name_of(territory: Territory) -> Text {
  if territory is :city(city) { "{city.name}, {city.country}" } else { name_of(territory) }
}

pub fn entry_name(entry: Reach) -> Text {
  if entry is :region(region) { return region.name }
  name_of(entry.territory() else panic("every other entry is a territory"))
}

pub fn place(shown_at: Place) -> Text {
  match shown_at {
    :venue(:world) => "Place unknown"
    :venue(:country(country)) => "{country}, city unknown"
    :venue(city) => full_name_of(city)
    :online_in(_) => "Online in {entry_list(shown_at)}"
    :online_except(blocked) if blocked.is_empty() => "Online worldwide"
    :online_except(_) => "Online worldwide except {entry_list(shown_at)}"
  }
}

fn entry_list(shown_at: Place) -> Text { locale.list(shown_at.entries().map(entry_name)) }

// Says what a region in a release stands for, unless that's just what the festival's does now.
pub fn earlier_region(entered: Region, current: Region?) -> Text? {
  start = "“{entered.name}” is as it was when it was entered"
  now = current else return "{start}: {country_list(entered.countries)}."
  dropped = entered.countries.filter(it => not now.countries.has(it))
  added = now.countries.filter(it => not entered.countries.has(it))
  if dropped.is_empty() and added.is_empty() { return none }
  if now.name != entered.name { return "{start}: {country_list(entered.countries)}." }

  var differences = List<Text>()
  if not dropped.is_empty() { differences.push("with {country_list(dropped)}") }
  if not added.is_empty() { differences.push("without {country_list(added)}") }
  "{start}, {differences.join(", and ")}."
}

fn country_list(countries: Set<Country>) -> Text { locale.list(countries.map(it => Text(it))) }

pub fn question(asked: Question) -> Text { "Is “{asked.name}” {asked.host.label()}?" }

pub fn answer(asked: Question, meaning: Meaning?) -> Text {
  match meaning {
    some(:host_city) => "“{asked.name}” counts as {asked.host.label()}."
    some(:another_city) => "“{asked.name}” counts as a different city from {asked.host.label()}."
    none => "Unanswered, so it could be {asked.host.label()}."
  }
}

pub fn event(screening: Screening) -> Text {
  if not screening.event.is_blank() { return screening.event }
  if screening.is_online() { "Online release" } else { "Screening" }
}

// Names a screening, with where and when it is.
pub fn summary(screening: Screening) -> Text {
  "{event(screening)} ({place(screening.place)}; {screening.day.map(it => day(it)) else "undated"})"
}

pub fn what_counts(counting: Counting) -> Text {
  var ignored = List<Text>()
  if not counting.private { ignored.push("private") }
  if not counting.unfinished { ignored.push("unfinished") }
  if not counting.online { ignored.push("online") }
  if ignored.is_empty() { return "Every showing counts." }
  "Every showing counts except {locale.list(ignored)} ones."
}
