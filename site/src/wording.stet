// How the page writes dates, places and premieres.
import locale
import time { DayNumber }
import ./rules/days
import ./rules/film { Details }
import ./rules/premiere { Deadline }
import ./rules/territory { Territory }

pub fn day(number: DayNumber) -> Text { locale.date(days.date(number)) }

pub fn name_of(territory: Territory) -> Text {
  match territory {
    :world => "World"
    :country(country) => country
    :city(city) => city.name
  }
}

pub fn premiere_in(territory: Territory) -> Text { "{name_of(territory)} premiere" }

pub fn latest_day(deadline: Deadline) -> Text {
  match deadline {
    :open => "No limit"
    :until(last) => day(last)
    :unknown(some(last)) => "{day(last)} at best"
    :unknown(none) => "Unknown"
  }
}

pub fn credits(details: Details) -> Text {
  parts: List<Text> = [
    details.director,
    details.form.label,
    details.minutes.map(minutes => "{minutes} min") else "",
  ]
  parts.filter(part => not part.is_empty()).join(" · ")
}
