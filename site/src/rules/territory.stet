// Territories nest: a city is inside its country, and every country is inside the world.
import ./names { Name }

const country_lines: Str = embed "countries.txt"
const country_names: List<Text> = country_lines.lines().map(line => Text(line))

pub type Country = Text where country_names.has(it), "Choose a country."
pub const countries: List<Country> = country_names.filter_map(name => Country.of(name))

// The country is part of a city, since London in Canada isn't London in the United Kingdom.
pub data City { name: Name, country: Country }

pub type Territory = world | country(Country) | city(City)

// The kinds of premiere, in the order in which a film is billed by them.
pub type Level = world | international | region | country | city

// A home film has no international premiere, so a section asks it for a world one instead.
pub fn Level.for_home_film(self) -> Level {
  if self == :international { :world } else { self }
}

pub fn Territory.country_of(self) -> Country? {
  match self {
    :world => none
    :country(country) => country
    :city(city) => city.country
  }
}

// A "?" or a "-" in place of a name says that the city isn't known.
pub fn City.is_named(self) -> Bool { not names.key(@name).is_empty() }

// What the host city is called, which tells Luxembourg the city from Luxembourg the country.
pub fn City.label(self) -> Text {
  claim result != @country

  // No country could be taken for a city that has been marked.
  prove country_names.all(it => not it.ends_with(" (city)"))
  if names.key(@name) == names.key(@country) { "{@name} (city)" } else { @name }
}

pub fn City.is_same(self, other: City) -> Bool {
  // A key is slow to work out, and the host is often compared with itself.
  @country == other.country and (@name == other.name or names.key(@name) == names.key(other.name))
}

// A territory contains itself too.
pub fn Territory.contains(self, other: Territory) -> Bool {
  match (self, other) {
    (:world, _) => true
    (:country(outer), :country(inner)) => outer == inner
    (:country(outer), :city(inner)) => outer == inner.country
    (:city(outer), :city(inner)) => outer.is_same(inner)
    else => false
  }
}

pub fn Territory.overlaps(self, other: Territory) -> Bool {
  @contains(other) or other.contains(self)
}

pub proof fn only_the_world_spans_countries(country: Country, inner: Territory) {
  claim Territory.world.contains(inner)
  claim Territory.country(country).contains(inner)
    == (inner == :country(country) or (inner is :city(city) and city.country == country))
}

pub proof fn a_city_contains_only_itself(city: City, inner: Territory) {
  claim Territory.city(city).contains(inner)
    == (inner is :city(other)
      and other.country == city.country
      and names.key(other.name) == names.key(city.name))
}

pub proof fn territories_nest(outer: Territory, middle: Territory, inner: Territory) {
  claim outer.contains(outer)
  claim if outer.contains(middle) and middle.contains(inner) { outer.contains(inner) }

  // Two territories never share a part unless one is inside the other.
  claim if outer.contains(inner) and middle.contains(inner) { outer.overlaps(middle) }
}
