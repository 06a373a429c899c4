// A screening, whether it counts, and which territories it counts in.
import ./days { Day }
import ./territory { City, Country, Territory }

pub type Place =
  // A showing in a room. Its territory is a city, or is wider if the city isn't known.
  | venue(Territory)
  | online_in(Reached)
  // A worldwide release, which may have been blocked in some countries.
  | online_except(List<Country>)

pub type Reached = List<Territory> where not it.is_empty(), "must name a territory"

// A screening may be past or planned, and the rules treat both alike. An online release's day is
// the first on which it could be watched.
pub data Screening {
  key id: Int,
  event: Text = "",
  day: Day?,
  place: Place,
  is_private: Bool = false,
  is_unfinished: Bool = false,
}

pub fn Screening.is_online(self) -> Bool { @place is not :venue(_) }

// One that's on today is still a booking.
pub fn Screening.is_past(self, today: Day) -> Bool {
  claim result == ((@day else today) < today)

  @day is some(day) and day < today
}

// A key that sorts screenings by day, with the undated ones last.
pub fn Screening.order(self) -> (Bool, Int) { (@day is none, @day else 0) }

// Which kinds of showing count against a premiere.
pub data Counting { private: Bool, unfinished: Bool, online: Bool }

pub const public_showings = Counting { private: false, unfinished: true, online: true }

// A screening of several kinds, such as a private link online, counts only if each of them does.
pub fn Counting.counts(self, screening: Screening) -> Bool {
  // No setting lets off a public showing of the finished film in a room.
  claim if not (screening.is_private or screening.is_unfinished) and screening.place is :venue(_) {
    result
  }

  spec is_switched_off = (screening.is_private and not @private)
    or (screening.is_unfinished and not @unfinished)
    or (screening.place is :online_in(_) | :online_except(_) and not @online)
  claim result == not is_switched_off

  (@private or not screening.is_private)
    and (@unfinished or not screening.is_unfinished)
    and (@online or not screening.is_online())
}

// It's `unknown` if the screening's place is too vague to tell, as "somewhere in France" is for
// Paris.
pub type Presence = inside | unknown | outside

pub fn Place.presence_in(self, territory: Territory) -> Presence {
  match self {
    :venue(known) if territory.contains(known) => :inside
    :venue(known) if known.contains(territory) => :unknown
    :venue(:city(city)) if territory.country_of() == city.country and not city.is_named() =>
      :unknown
    :online_in(reached) if reached.any(part => part.overlaps(territory)) => :inside
    :online_except(blocked) if not is_blocked(territory, blocked) => :inside
    else => :outside
  }
}

fn is_blocked(territory: Territory, blocked: [Country]) -> Bool {
  blocked.any(country => Territory.country(country).contains(territory))
}

pub proof fn a_city_screening_counts_upward(city: City, other: City) {
  spec place = Place.venue(:city(city))
  claim place.presence_in(:city(city)) == :inside
  claim place.presence_in(:country(city.country)) == :inside
  claim place.presence_in(:world) == :inside

  // It costs no other city or country its premiere.
  claim if city.is_named() and not other.is_same(city) {
    place.presence_in(:city(other)) == :outside
  }

  claim if other.country != city.country { place.presence_in(:country(other.country)) == :outside }
}

pub proof fn an_unknown_city_could_be_any_in_its_country(country: Country, city: City) {
  spec place = Place.venue(:country(country))
  spec is_there = city.country == country
  claim place.presence_in(:city(city)) == if is_there { Presence.unknown } else { :outside }
  claim place.presence_in(:country(city.country))
    == if is_there { Presence.inside } else { :outside }
  claim place.presence_in(:world) == :inside
}

pub proof fn so_could_a_city_with_no_name(nameless: City, city: City) {
  require city.is_named() and not nameless.is_named()
  claim Place.venue(:city(nameless)).presence_in(:city(city))
    == Place.venue(:country(nameless.country)).presence_in(:city(city))
}

pub proof fn an_unknown_place_could_be_anywhere(territory: Territory) {
  claim Place.venue(:world).presence_in(territory)
    == if territory == :world { Presence.inside } else { :unknown }
}

pub proof fn any_screening_counts_upward(place: Place, inner: Territory, outer: Territory) {
  require outer.contains(inner)
  claim if place.presence_in(inner) == :inside { place.presence_in(outer) == :inside }
  claim if place.presence_in(outer) == :outside { place.presence_in(inner) == :outside }
}

pub proof fn a_release_counts_where_it_reached(reached: Reached, city: City) {
  spec place = Place.online_in(reached)
  spec was_reached = any part in reached { part.contains(:city(city)) }
  claim place.presence_in(:city(city)) == if was_reached { Presence.inside } else { :outside }
  claim if was_reached { place.presence_in(:country(city.country)) == :inside }
  claim place.presence_in(:world) == :inside
}

pub proof fn a_release_counts_in_just_the_countries_it_reached(reached: Reached, country: Country) {
  spec was_reached = any part in reached {
    part == :world or part == :country(country) or (part is :city(city) and city.country == country)
  }

  claim Place.online_in(reached).presence_in(:country(country))
    == if was_reached { Presence.inside } else { :outside }
}

pub proof fn a_worldwide_release_counts_unless_blocked(blocked: List<Country>, city: City) {
  spec place = Place.online_except(blocked)
  spec expected = if blocked.has(city.country) { Presence.outside } else { :inside }
  claim place.presence_in(:city(city)) == expected
  claim place.presence_in(:country(city.country)) == expected
  claim place.presence_in(:world) == :inside
}
