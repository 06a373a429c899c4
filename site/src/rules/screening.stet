// A screening, whether it counts, and which territories it counts in.
import ./answers { Host, Question }
import ./days { Day }
import ./region { Region }
import ./release { Block, Reach, Reached, any_reached }
import ./saved_place { SavedPlace }
import ./territory { City, Country, Territory }

pub type Place =
  // A showing in a room. Its territory is a city, or is wider if the city isn't known.
  | venue(Territory)
  | online_in(Reached)
  // A worldwide release, which may have been blocked in some countries.
  | online_except(List<Block>)

pub Place is StandIn {
  fn stand_in(self) -> SavedPlace { saved_place.of(self) }

  fn from_stand_in(take saved: SavedPlace) -> Place? { saved.place() }
}

// The cities that it names.
pub fn Place.cities(self) -> List<City> {
  claim every city: City {
    result.has(city)
      == (self == :venue(:city(city)) or (self is :online_in(reached) and reached.has(:city(city))))
  }

  match self {
    :venue(:city(city)) => [city]
    :online_in(reached) => reached.filter_map(part => if part is :city(city) { city } else { none })
    else => []
  }
}

// What a release names as reached or as blocked, each once.
pub fn Place.entries(self) -> List<Reach> {
  match self {
    :venue(_) => []
    :online_in(reached) => without_repeats(reached)
    :online_except(blocked) => without_repeats(blocked).map(it => it.as_reach())
  }
}

// The regions that it names, each once. That's quicker than `entries` if there are many countries.
pub fn Place.regions(self) -> List<Region> {
  named: List<Region> = match self {
    :venue(_) => []
    :online_in(reached) =>
      reached.filter_map(it => if it is :region(region) { region } else { none })
    :online_except(blocked) =>
      blocked.filter_map(it => if it is :region(region) { region } else { none })
  }

  without_repeats(named)
}

// Older saved work may name one region twice, with its countries in two orders. The place itself
// keeps both, so that such work is saved as it was.
fn without_repeats<T: Equal + Copy>(entries: [T]) -> List<T> {
  var kept = List<T>()
  for entry in entries {
    if not kept.has(entry) { kept.push(entry) }
  }

  kept
}

// A screening may be past or planned, and the rules treat both alike. An online release's day is
// the first on which it could be watched.
pub data Screening {
  key id: Int,
  event: Text = "",
  day: Day?,
  place: Place,
  is_private: Bool = false,
  is_unfinished: Bool = false,
}

pub fn Screening.is_online(self) -> Bool { @place is not :venue(_) }

// One that's on today is still a booking.
pub fn Screening.is_past(self, today: Day) -> Bool {
  claim result == ((@day else today) < today)

  @day is some(day) and day < today
}

// A key that sorts screenings by day, with the undated ones last.
pub fn Screening.order(self) -> (Bool, Int) { (@day is none, @day else 0) }

// Which kinds of showing count against a premiere.
pub data Counting { private: Bool, unfinished: Bool, online: Bool }

pub const public_showings = Counting { private: false, unfinished: true, online: true }

// A screening of several kinds, such as a private link online, counts only if each of them does.
pub fn Counting.counts(self, screening: Screening) -> Bool {
  // No setting lets off a public showing of the finished film in a room.
  claim if not (screening.is_private or screening.is_unfinished) and screening.place is :venue(_) {
    result
  }

  spec is_switched_off = (screening.is_private and not @private)
    or (screening.is_unfinished and not @unfinished)
    or (screening.place is :online_in(_) | :online_except(_) and not @online)
  claim result == not is_switched_off

  (@private or not screening.is_private)
    and (@unfinished or not screening.is_unfinished)
    and (@online or not screening.is_online())
}

// It's `unknown` if the screening's place is too vague to tell, as "somewhere in France" is for
// Paris, or if its city may be the host's under another name.
pub type Presence = inside | unknown | outside

pub fn Place.presence_in(self, territory: Territory, host: Host) -> Presence {
  match self {
    :venue(known) if territory.contains(known) => :inside
    :venue(:city(city)) => under_another_name(:city(city), territory, host)
    :venue(known) => if known.contains(territory) { :unknown } else { :outside }
    :online_in(reached) if any_reached(reached, part => part.overlaps(territory)) => :inside
    :online_in(reached)
      if any_reached(reached, part => under_another_name(part, territory, host) == :inside) =>
        :inside
    :online_in(reached)
      if any_reached(reached, part => under_another_name(part, territory, host) == :unknown) =>
        :unknown
    :online_except(blocked) if not is_in_blocked_country(territory, blocked) => :inside
    else => :outside
  }
}

// Whether two territories that are written differently are one city all the same.
fn under_another_name(written: Territory, territory: Territory, host: Host) -> Presence {
  (:city(city), :city(other)) = (written, territory) else return :outside
  if city.country != other.country { return :outside }
  if not city.is_named() { return :unknown }
  if not other.is_same(host.city) { return :outside }
  match host.answers.meaning_of(city.name) {
    some(:host_city) => :inside
    some(:another_city) => :outside
    none => :unknown
  }
}

// The unanswered names that leave it open whether this place is in the host city.
pub fn Place.questions(self, host: Host) -> List<Question> {
  claim every question: Question {
    city = City { name: question.name, country: host.city.country }
    result.has(question)
      == (question.host == host.city
        and @presence_in(:city(host.city), host) == :unknown
        and @cities().has(city)
        and city.is_named()
        and not city.is_same(host.city)
        and host.answers.meaning_of(city.name) is none)
  }

  if @presence_in(:city(host.city), host) != :unknown { return [] }
  @cities().filter(city => host.is_unanswered(city)).map(city => host.question(city))
}

fn is_in_blocked_country(territory: Territory, blocked: [Block]) -> Bool {
  territory.country_of() is some(country) and release.is_blocked(country, blocked)
}

pub proof fn a_city_screening_counts_upward(city: City, other: City, host: Host) {
  spec place = Place.venue(:city(city))
  claim place.presence_in(:city(city), host) == :inside
  claim place.presence_in(:country(city.country), host) == :inside
  claim place.presence_in(:world, host) == :inside

  // It costs no other city or country its premiere, unless it may be the host city by another name.
  claim if city.is_named() and not other.is_same(city) and not other.is_same(host.city) {
    place.presence_in(:city(other), host) == :outside
  }

  claim if other.country != city.country {
    place.presence_in(:country(other.country), host) == :outside
      and place.presence_in(:city(other), host) == :outside
  }
}

// A name in the host's country counts in the host city as it has been answered. Until then it's as
// good as a blank.
pub proof fn a_name_counts_as_it_is_answered(city: City, host: Host) {
  require city.country == host.city.country and city.is_named() and not city.is_same(host.city)

  spec found = Place.venue(:city(city)).presence_in(:city(host.city), host)
  claim match host.answers.meaning_of(city.name) {
    some(:host_city) => found == :inside
    some(:another_city) => found == :outside
    none => found == Place.venue(:country(city.country)).presence_in(:city(host.city), host)
  }
}

pub proof fn an_unknown_city_could_be_any_in_its_country(country: Country, city: City, host: Host) {
  spec place = Place.venue(:country(country))
  spec is_there = city.country == country
  claim place.presence_in(:city(city), host) == if is_there { Presence.unknown } else { :outside }
  claim place.presence_in(:country(city.country), host)
    == if is_there { Presence.inside } else { :outside }
  claim place.presence_in(:world, host) == :inside
}

pub proof fn so_could_a_city_with_no_name(nameless: City, city: City, host: Host) {
  require city.is_named() and not nameless.is_named()
  claim Place.venue(:city(nameless)).presence_in(:city(city), host)
    == Place.venue(:country(nameless.country)).presence_in(:city(city), host)
}

pub proof fn an_unknown_place_could_be_anywhere(territory: Territory, host: Host) {
  claim Place.venue(:world).presence_in(territory, host)
    == if territory == :world { Presence.inside } else { :unknown }
}

pub proof fn any_screening_counts_upward(
  place: Place,
  inner: Territory,
  outer: Territory,
  host: Host,
) {
  require outer.contains(inner)
  claim if place.presence_in(inner, host) == :inside { place.presence_in(outer, host) == :inside }
  claim if place.presence_in(outer, host) == :outside { place.presence_in(inner, host) == :outside }
}

// Reaching a city counts just as a screening there would.
pub proof fn a_release_counts_where_it_reached(reached: Reached, city: City, host: Host) {
  // The prover can't tell that comparing two cities' names won't run out of memory.
  require every part in release.territories(reached) {
    Place.venue(part).presence_in(:city(city), host) returns _
  }

  spec place = Place.online_in(reached)
  spec was_reached = any part in release.territories(reached) {
    part.contains(:city(city)) or Place.venue(part).presence_in(:city(city), host) == :inside
  }

  spec may_have_been = any part in release.territories(reached) {
    Place.venue(part).presence_in(:city(city), host) != :outside
  }

  claim (place.presence_in(:city(city), host) == :inside) == was_reached
  claim (place.presence_in(:city(city), host) != :outside) == may_have_been
  claim if may_have_been { place.presence_in(:country(city.country), host) == :inside }
  claim place.presence_in(:world, host) == :inside
}

pub proof fn a_release_counts_in_just_the_countries_it_reached(
  reached: Reached,
  country: Country,
  host: Host,
) {
  spec was_reached = any part in release.territories(reached) {
    part == :world or part == :country(country) or (part is :city(city) and city.country == country)
  }

  claim Place.online_in(reached).presence_in(:country(country), host)
    == if was_reached { Presence.inside } else { :outside }
}

pub proof fn a_worldwide_release_counts_unless_blocked(
  blocked: List<Block>,
  city: City,
  host: Host,
) {
  spec place = Place.online_except(blocked)
  spec expected = if release.countries(blocked).has(city.country) {
    Presence.outside
  } else {
    :inside
  }

  claim place.presence_in(:city(city), host) == expected
  claim place.presence_in(:country(city.country), host) == expected
  claim place.presence_in(:world, host) == :inside
}
