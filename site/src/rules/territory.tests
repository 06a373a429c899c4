import ./fixtures { lisbon, paris, porto }

test "a city is inside its own country and the world, and not the other way round" {
  expect Level.all.map(level => porto.territory(level).contains(:city(porto))) == [true, true, true]
  expect Level.all.map(level => porto.territory(level).contains(:city(lisbon)))
    == [true, true, false]
  expect Level.all.map(level => porto.territory(level).contains(:city(paris)))
    == [true, false, false]
  expect not Territory.city(porto).contains(:country("Portugal"))
  expect not Territory.country("Portugal").contains(:world)
}

test "a city is known by its country and its name, however that's typed" {
  expect porto.is_same(City { name: " PÔRTO", country: "Portugal" })
  expect not porto.is_same(City { name: "Porto", country: "Brazil" })
}

test "each country is listed once, and nothing else is a country" {
  expect Set.of(countries).size == 244
  expect Country.of("Atlantis") is none
}
