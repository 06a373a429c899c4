import ./fixtures { around_porto, lisbon, paris, porto }

test "a city is inside its own country and the world, and not the other way round" {
  expect around_porto.map(it => it.contains(:city(porto))) == [true, true, true]
  expect around_porto.map(it => it.contains(:city(lisbon))) == [true, true, false]
  expect around_porto.map(it => it.contains(:city(paris))) == [true, false, false]
  expect not Territory.city(porto).contains(:country("Portugal"))
  expect not Territory.country("Portugal").contains(:world)
}

test "a city is known by its country and its name, however that's typed" {
  expect porto.is_same(City { name: " PÔRTO", country: "Portugal" })
  expect not porto.is_same(City { name: "Porto", country: "Brazil" })
}

test "a city is the same whichever apostrophe, hyphen or space it's written with" {
  (usual, typed) = each(
    ("L'Aquila", "L´Aquila"),
    ("L'Aquila", "L`Aquila"),
    ("'s-Hertogenbosch", "‘s Hertogenbosch"),
    ("Nuku'alofa", "Nukuʻalofa"),
    ("San'a'", "Ṣanʿāʾ"),
    ("Cluj-Napoca", "Cluj–Napoca"),
    ("Washington DC", "Washington, D.C."),
    ("New York", "New\u{a0}York"),
    ("New York", "New\u{200b} York"),
    ("New York", "New\u{2060} \u{feff}York"),
    ("Lodz", "ŁÓDŹ"),
    ("Istanbul", "İstanbul"),
  )
  expect names.key(typed) == names.key(usual)
}

test "a letter, a digit or a vowel sign tells two cities apart" {
  (one, other) =
    each(("Porto", "Oporto"), ("Porto", "Porto Santo"), ("Praha 1", "Praha 2"), ("कोटा", "कटा"))
  expect names.key(one) != names.key(other)
}

test "each country is listed once, and nothing else is a country" {
  expect Set.of(countries).size == 244

  // A country that's typed is found by its key.
  expect Set.of(countries.map(country => names.key(country))).size == 244
  expect Country.of("Atlantis") is none
}

test "a city is the same in brackets, with its own script's hyphen, or in capitals" {
  (usual, typed) = each(
    ("Frankfurt (Oder)", "Frankfurt/Oder"),
    ("Donostia-San Sebastián", "Donostia / San Sebastián"),
    ("תל אביב", "תל־אביב"),
    ("Երևան", "ԵՐԵՒԱՆ"),
    ("부산", "\u{1107}\u{116e}\u{1109}\u{1161}\u{11ab}"),
  )
  expect names.key(typed) == names.key(usual)
}
