// The page can't know whether "Oporto" is Porto, so it asks, and keeps what it's told.
import ./names { Name }
import ./territory { City }

pub type Meaning = host_city | another_city

// Is this name, in the host's country, the host city's? It says which host it was asked of, since
// another tab may move the festival before it's answered.
pub data Question { name: Name, host: City }

pub data Answer { name: Name, meaning: Meaning }

// One answer for each name, however that's typed. They're saved as a list, without their keys.
pub type Answers { by_key: Map<Text, Answer> }

pub Answers is StandIn {
  fn stand_in(self) -> List<Answer> { @all() }

  fn from_stand_in(take given: List<Answer>) -> Answers? { of(given) }
}

pub const none_given = Answers { by_key: Map() }

pub fn of(given: [Answer]) -> Answers {
  Answers { by_key: Map.of(given, answer => (names.key(answer.name), answer)) }
}

pub fn Answers.all(self) -> List<Answer> { @by_key.values() }

pub fn Answers.meaning_of(self, name: Str) -> Meaning? { @by_key.get(names.key(name))?.meaning }

// A meaning of none withdraws the answer.
pub fn Answers.set(edit self, name: Name, meaning: Meaning?) {
  claim every other: Text {
    @meaning_of(other)
      == if names.key(other) == names.key(name) { meaning } else { old @meaning_of(other) }
  }

  key = names.key(name)
  match meaning {
    some(given) => @by_key[key] = Answer { name, meaning: given }
    none => _ = @by_key.swap_remove(key)
  }
}

// The festival's city, with what has been answered about the other names in its country.
pub data Host { city: City, answers: Answers }

// Every city in the host's country is asked about, but for the host itself and a name like "?".
pub fn Host.asks_about(self, city: City) -> Bool {
  city.country == @city.country and city.is_named() and not city.is_same(@city)
}

pub fn Host.is_unanswered(self, city: City) -> Bool {
  @asks_about(city) and @answers.meaning_of(city.name) is none
}

pub fn Host.is_also_called(self, city: City) -> Bool {
  @asks_about(city) and @answers.meaning_of(city.name) == :host_city
}

pub fn Host.question(self, city: City) -> Question { Question { name: city.name, host: @city } }
