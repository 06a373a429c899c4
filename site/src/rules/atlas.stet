// The territories that some screenings name, nested under their countries.
import ./answers { Host, Question }
import ./film { Film }
import ./names
import ./screening { Place, Screening }
import ./territory { City, Country, Territory }

// The host's country and city come first, and are there even if no screening names them.
pub fn of(screenings: [Screening], host: City) -> Map<Country, List<City>> {
  var atlas = Map<Country, List<City>>(), seen = Set<(Country, Text)>()
  for territory in [Territory.city(host)] + screenings.flat_map(it => named_by(it.place)) {
    match territory {
      :world => {}
      :country(country) => _ = atlas.get_or_insert(country, [])
      :city(city) => if seen.add((city.country, names.key(city.name))) {
        atlas.get_or_insert(city.country, []).push(city)
      }
    }
  }

  atlas
}

// The same for a film, with the countries that made it. The host city is there under its own name
// alone.
pub fn for_film(film: Film, host: Host) -> Map<Country, List<City>> {
  var atlas = of(film.history(), host.city)
  for country in film.details.countries { _ = atlas.get_or_insert(country, []) }
  for _, edit cities in atlas { cities.retain(city => not host.is_also_called(city)) }
  atlas
}

// Every name that's asked about, if a screening has it or it has been answered. They're in order by
// name, so that an answer doesn't move one.
pub fn questions(screenings: [Screening], host: Host) -> List<Question> {
  answered = host.answers.all().map(it => City { name: it.name, country: host.city.country })
  var found = Map<Text, Question>()
  for city in answered + screenings.flat_map(it => it.place.cities()) {
    if host.asks_about(city) {
      _ = found.get_or_insert(names.key(city.name), host.question(city))
    }
  }

  found.values().sorted_by(question => names.key(question.name))
}

// A region names none of its countries.
fn named_by(place: Place) -> List<Territory> {
  match place {
    :venue(territory) => [territory]
    :online_in(reached) => reached.filter_map(entry => entry.territory())
    :online_except(blocked) => blocked.filter_map(entry => entry.as_reach().territory())
  }
}
