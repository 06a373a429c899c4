// Where a premiere has to be the first showing. Unlike territories, areas don't always nest.
import ./answers { Host }
import ./region { Region }
import ./release { any_reached, is_blocked }
import ./screening { Place, Presence }
import ./territory { Country, Level, Territory }

pub type Area =
  | within(Territory)
  // Everywhere outside a film's countries of production. The list is empty if they aren't known.
  | abroad(made_in: List<Country>)
  | region(Region)

pub fn Area.level(self) -> Level {
  match self {
    :within(:world) => :world
    :abroad(_) => :international
    :region(_) => :region
    :within(:country(_)) => :country
    :within(:city(_)) => :city
  }
}

pub fn Area.presence_of(self, place: Place, host: Host) -> Presence {
  match self {
    :within(territory) => place.presence_in(territory, host)

    // The film could have been made anywhere but the host's country, or it has no such premiere.
    :abroad(made_in) if made_in.is_empty() => if place.presence_in(
      :country(host.city.country),
      host,
    ) == :inside {
      :inside
    } else {
      :unknown
    }
    :abroad(made_in) => presence_among(place, country => not made_in.has(country))
    :region(region) => presence_among(place, country => region.countries.has(country))
  }
}

// For an area that's made of whole countries.
fn presence_among(place: Place, is_in_area: fn(Country) -> Bool) -> Presence {
  is_inside = match place {
    :venue(known) => is_in_area(known.country_of() else return :unknown)
    :online_in(reached) =>
      any_reached(reached, part => is_in_area(part.country_of() else return true))
    :online_except(blocked) =>
      territory.countries.any(it => is_in_area(it) and not is_blocked(it, blocked))
  }

  if is_inside { :inside } else { :outside }
}

// Places are equal whatever order their regions' countries are in, and that order decides nothing.
pub proof fn equal_places_count_alike(first: Place, second: Place, area: Area, host: Host) {
  require first == second
  claim area.presence_of(first, host) == area.presence_of(second, host)

  match (first, second) {
    (:online_in(these), :online_in(those)) => {
      prove every part: Territory {
        release.territories(these).has(part) == release.territories(those).has(part)
      } by {
        cases part
      }
    }
    (:online_except(these), :online_except(those)) => {
      prove every country: Country {
        release.countries(these).has(country) == release.countries(those).has(country)
      }
    }
    else => {}
  }
}

// A showing counts in a region just if it counts in one of its countries.
pub proof fn a_region_is_its_countries(region: Region, place: Place, host: Host) {
  require region.countries.has(host.city.country)

  spec found = Area.region(region).presence_of(place, host)
  claim (found == :inside) == (any country in region.countries { reaches(place, country) })
  claim (found == :unknown) == (place == :venue(:world))
}

// It's abroad just if it counts in a country that didn't make the film.
pub proof fn abroad_is_every_other_country(made_in: List<Country>, place: Place, host: Host) {
  require not made_in.is_empty() and not made_in.has(host.city.country)

  spec found = Area.abroad(made_in).presence_of(place, host)
  claim (found == :inside)
    == any country: Country { not made_in.has(country) and reaches(place, country) }
  claim (found == :unknown) == (place == :venue(:world))

  prove if place is :online_in(reached) and reached.has(:world) {
    reaches(place, host.city.country)
  }
}

spec fn reaches(place: Place, country: Country) -> Bool {
  match place {
    :venue(known) => known.country_of() == country
    :online_in(reached) => any part in release.territories(reached) {
      part == :world or part.country_of() == country
    }
    :online_except(blocked) => not release.countries(blocked).has(country)
  }
}
