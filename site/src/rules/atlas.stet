// The territories that some screenings name, nested under their countries.
import ./names
import ./screening { Place, Screening }
import ./territory { City, Country, Territory }

// The host's country and city come first, and are there even if no screening names them.
pub fn of(screenings: [Screening], host: City) -> Map<Country, List<City>> {
  var atlas = Map<Country, List<City>>(), seen = Set<(Country, Text)>()
  for territory in [Territory.city(host)] + screenings.flat_map(it => named_by(it.place)) {
    match territory {
      :world => {}
      :country(country) => _ = atlas.get_or_insert(country, [])
      :city(city) => if seen.add((city.country, names.key(city.name))) {
        atlas.get_or_insert(city.country, []).push(city)
      }
    }
  }

  atlas
}

fn named_by(place: Place) -> List<Territory> {
  match place {
    :venue(territory) => [territory]
    :online_in(reached) => reached
    :online_except(blocked) => blocked.map(country => Territory.country(country))
  }
}
