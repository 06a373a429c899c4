// The countries that a regional premiere covers.
import ./names { Name }
import ./territory { City, Country }

pub data Region { name: Name, countries: Set<Country> }

// The countries are saved as a list, which is what older saved work has.
pub data SavedRegion { name: Name, countries: List<Country> }

pub Region is StandIn {
  fn stand_in(self) -> SavedRegion { SavedRegion { name: @name, countries: @countries.keys() } }

  fn from_stand_in(take saved: SavedRegion) -> Region? {
    Region { name: saved.name, countries: Set.of(saved.countries) }
  }
}

// Why a festival can't have a region.
pub type Misfit = lacks_host(region: Name, host: Country) | name_taken(Name)

pub fn Region.check_for(self, host: City) {
  claim succeeds
    == (@countries.has(host.country) and @has_own_name(host) and not @has_label_of(host))

  if not @countries.has(host.country) { fail Misfit.lacks_host(@name, host.country) }
  if not @has_own_name(host) or @has_label_of(host) { fail Misfit.name_taken(@name) }
}

// No other premiere is called the same.
pub fn Region.has_own_name(self, host: City) -> Bool {
  key = names.key(@name)
  key is not "world" | "international"
    and key != names.key(host.country)
    and key != names.key(host.name)
}

// Saved work isn't held to this, since a region could once be called "Luxembourg (city)".
pub fn Region.has_label_of(self, host: City) -> Bool { names.key(@name) == names.key(host.label()) }

pub proof fn order_makes_no_difference(first: Region, second: Region) {
  claim (first == second)
    == (first.name == second.name and every country: Country {
      first.countries.has(country) == second.countries.has(country)
    })
}

pub proof fn a_region_reads_back(region: Region) {
  claim Region.from_stand_in(region.stand_in()) == region
}
