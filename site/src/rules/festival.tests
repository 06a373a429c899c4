import unicode
import ./fixtures { in_porto }
import ./names
import ./territory

test "no spelling of any country's name gives its city's premiere a name that compares as its own" {
  for country in territory.countries {
    for spelling in [Text(country), unicode.upper(country), "{country.replace(" ", "-")}."] {
      host = City { name: Name.of(spelling) else panic("it isn't blank"), country }
      hosted = Festival { ..in_porto, host }
      expect names.key(hosted.name_at(:city)) != names.key(hosted.name_at(:country))
    }
  }
}
