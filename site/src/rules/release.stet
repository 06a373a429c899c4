// The entries that say where an online release could be watched, and where it was blocked.
import ./region { Region }
import ./territory { City, Country, Territory }

// The festival's region, as it was when the release was entered. It's a copy, since changing the
// region doesn't change where a film could be watched.
pub type NamedRegion = Region where not it.countries.is_empty(), "must have a country"

// A territory, or a region that stands for all of its countries.
pub type Reach = world | country(Country) | city(City) | region(NamedRegion)

pub type Reached = List<Reach> where not it.is_empty(), "must name a territory"

pub type Block = country(Country) | region(NamedRegion)

// Returns none for a region.
pub fn Reach.territory(self) -> Territory? {
  match self {
    :world => Territory.world
    :country(country) => Territory.country(country)
    :city(city) => Territory.city(city)
    :region(_) => none
  }
}

// Whether any of the territories that these entries stand for passes the test.
pub fn any_reached(reached: [Reach], passes: fn(Territory) -> Bool) -> Bool {
  claim result == any part in territories(reached) { passes(part) }

  reached.any(entry => match entry {
    :world => passes(:world)
    :country(country) => passes(:country(country))
    :city(city) => passes(:city(city))
    :region(region) => region.countries.any(country => passes(:country(country)))
  })
}

pub fn is_blocked(country: Country, blocked: [Block]) -> Bool {
  claim result == countries(blocked).has(country)

  blocked.any(entry => match entry {
    :country(named) => named == country
    :region(region) => region.countries.has(country)
  })
}

pub fn Block.as_reach(self) -> Reach {
  match self {
    :country(country) => :country(country)
    :region(region) => :region(region)
  }
}

// A release can't be blocked in just a city, or in the whole world.
pub fn Reach.as_block(self) -> Block? {
  match self {
    :country(country) => Block.country(country)
    :region(region) => Block.region(region)
    :world | :city(_) => none
  }
}

// For the claims: the territories that were reached, with each region's countries in its place.
pub spec fn territories(reached: [Reach]) -> [Territory] {
  claim result.has(:world) == reached.has(:world)
  claim every city: City { result.has(:city(city)) == reached.has(:city(city)) }
  claim every country: Country {
    result.has(:country(country))
      == (reached.has(:country(country))
        or any it in reached { it is :region(region) and region.countries.has(country) })
  }

  reached.flat_map(entry => match entry {
    :world => [Territory.world]
    :country(country) => [Territory.country(country)]
    :city(city) => [Territory.city(city)]
    :region(region) => region.countries.map(country => Territory.country(country))
  })
}

// The same for the countries that were blocked.
pub spec fn countries(blocked: [Block]) -> [Country] {
  blocked.flat_map(entry => match entry {
    :country(country) => [country]
    :region(region) => region.countries.keys()
  })
}
