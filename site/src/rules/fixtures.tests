// Places and records that the rules' tests share.
import ./answers { Answer }
import ./days { Day }
import ./festival { Festival }
import ./film { Details, Film }
import ./premiere { Premiere }
import ./region { Region }
import ./screening { Counting, Place, Screening, public_showings }
import ./section { Condition, Rule, Section }
import ./territory { City, Level, Territory }

pub const porto = City { name: "Porto", country: "Portugal" }
pub const lisbon = City { name: "Lisbon", country: "Portugal" }
pub const oporto = City { name: "Oporto", country: "Portugal" }
pub const faro = City { name: "Faro", country: "Portugal" }
pub const madrid = City { name: "Madrid", country: "Spain" }
pub const paris = City { name: "Paris", country: "France" }

pub const iberia = Region { name: "Iberia", countries: Set.of(["Portugal", "Spain"]) }

pub fn shown(place: Place, day: Day?) -> Screening { Screening { id: 0, day, place } }

pub fn shown_in(city: City, day: Day?) -> Screening { shown(:venue(:city(city)), day) }

// Faro is unanswered.
pub const in_porto = Festival {
  name: "Test",
  host: porto,
  opens: 50,
  closes: 59,
  counting: public_showings,
  answers: answers.of([
    Answer { name: "Lisbon", meaning: :another_city },
    Answer { name: "Oporto", meaning: :host_city },
  ]),
}

pub const in_iberia = Festival { ..in_porto, region: iberia }

// A French fiction feature, proposed for day 55.
pub fn film_with(screenings: [Screening]) -> Film {
  details = Details { title: "Film", countries: ["France"], minutes: 90, year: 2026 }
  Film { id: 1, details, proposed: 55, screenings }
}

pub fn section_with(rules: [Rule], counting: Counting = public_showings) -> Section {
  conditions = List.filled_by(rules.size, id => Condition { id, rule: rules[id] })
  Section { id: 1, name: "Section", counting, conditions }
}

// For that film, in Porto.
pub fn premiere_at(level: Level, counting: Counting = public_showings) -> Premiere {
  in_porto.premiere(level, counting, film_with([])) else panic("a French film has every premiere")
}

pub const around_porto: List<Territory> = [:world, :country("Portugal"), :city(porto)]
