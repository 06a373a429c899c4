import ./continents
import ./fixtures { faro, in_porto, lisbon, paris, porto, shown, shown_in }

test "each territory is listed once, after the host" {
  respelled = City { name: "PORTO", country: "Portugal" }
  found = of(
    [shown(:online_except([:country("Spain")]), 1), shown_in(lisbon, 2), shown_in(respelled, 3)],
    porto,
  )
  expect found.keys() == ["Portugal", "Spain"]
  expect found.get("Portugal") == [porto, lisbon]
}

test "each name in the host's country that's in use or answered is asked about once" {
  screenings = [
    shown_in(porto, 1),
    shown_in(City { name: "?", country: "Portugal" }, 2),
    shown_in(paris, 3),
    shown(:online_in([:country("Spain"), :city(faro)]), 4),
    shown_in(City { name: "FARO", country: "Portugal" }, 5),
    shown_in(City { name: "Évora", country: "Portugal" }, 6),
    shown_in(lisbon, 7),
  ]
  expect questions(screenings, in_porto.as_host()).map(it => Text(it.name))
    == ["Évora", "Faro", "Lisbon", "Oporto"]
}

test "a region adds none of its countries, though an entry beside it does" {
  screenings = [
    shown(:online_in([:region(continents.europe), :country("Canada")]), 1),
    shown(:online_except([:region(continents.europe), :country("Spain")]), 2),
  ]
  expect of(screenings, porto).keys() == ["Portugal", "Canada", "Spain"]
}
