// The countries that a regional premiere covers.
import ./names { Name }
import ./territory { City, Country }

pub data Region { name: Name, countries: Set<Country> }

// The countries are saved as a list, which is what older saved work has.
pub data SavedRegion { name: Name, countries: List<Country> }

pub Region is StandIn {
  fn stand_in(self) -> SavedRegion { SavedRegion { name: @name, countries: @countries.keys() } }

  fn from_stand_in(take saved: SavedRegion) -> Region? {
    Region { name: saved.name, countries: Set.of(saved.countries) }
  }
}

// Why a festival can't have a region.
pub type Misfit = lacks_host(region: Name, host: Country) | name_taken(Name)

pub fn Region.check_for(self, host: City) {
  claim succeeds == (@countries.has(host.country) and @has_own_name(host))

  if not @countries.has(host.country) { fail Misfit.lacks_host(@name, host.country) }
  if not @has_own_name(host) { fail Misfit.name_taken(@name) }
}

// No other premiere is called the same.
pub fn Region.has_own_name(self, host: City) -> Bool {
  claim result == (@has_readable_name(host) and names.key(@name) != names.key(host.label()))

  @is_named_apart_from(host.country, host.label())
}

// Saved work is held only to this, which was the rule before a host could be labelled
// "Luxembourg (city)". So a region that already had that name still opens.
pub fn Region.has_readable_name(self, host: City) -> Bool {
  @is_named_apart_from(host.country, host.name)
}

fn Region.is_named_apart_from(self, country: Str, city: Str) -> Bool {
  key = names.key(@name)
  key is not "world" | "international" and key != names.key(country) and key != names.key(city)
}

pub proof fn order_makes_no_difference(first: Region, second: Region) {
  claim (first == second)
    == (first.name == second.name and every country: Country {
      first.countries.has(country) == second.countries.has(country)
    })
}

pub proof fn a_region_reads_back(region: Region) {
  claim Region.from_stand_in(region.stand_in()) == region
}
