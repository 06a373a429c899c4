// The page can't know whether "Oporto" is Porto, so it asks, and keeps what it's told.
import ./names { Name }
import ./territory { City }

pub type Meaning = host_city | another_city

pub data Answer { name: Name, meaning: Meaning }

// One answer for each name, however that's typed. They're saved as a list, without their keys.
pub type Answers { by_key: Map<Text, Answer> }

pub Answers is StandIn {
  fn stand_in(self) -> List<Answer> { @all() }

  fn from_stand_in(take given: List<Answer>) -> Answers? { of(given) }
}

pub const none_given = Answers { by_key: Map() }

pub fn of(given: [Answer]) -> Answers {
  Answers { by_key: Map.of(given, answer => (names.key(answer.name), answer)) }
}

pub fn Answers.all(self) -> List<Answer> { @by_key.values() }

pub fn Answers.meaning_of(self, name: Str) -> Meaning? { @by_key.get(names.key(name))?.meaning }

// The festival's city, with what has been answered about the other names in its country.
pub data Host { city: City, answers: Answers }
