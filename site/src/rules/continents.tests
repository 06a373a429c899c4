import ./territory { Country }

fn continents_of(country: Country) -> List<Text> {
  all.filter(it => it.countries.has(country)).map(it => Text(it.name))
}

test "every country but Antarctica is in just one continent" {
  expect territory.countries.filter(it => continents_of(it).size != 1) == ["Antarctica"]
  expect all.sum(it => it.countries.size) == territory.countries.size - 1
}

test continents_of {
  "Mexico"              => ["North America"]
  "Cuba"                => ["North America"]
  "Greenland"           => ["North America"]
  "Panama"              => ["North America"]
  "Trinidad and Tobago" => ["North America"]
  "French Guiana"       => ["South America"]
  "Russia"              => ["Europe"]
  "Kosovo"              => ["Europe"]
  "Türkiye"             => ["Asia"]
  "Cyprus"              => ["Asia"]
  "Georgia"             => ["Asia"]
  "Taiwan"              => ["Asia"]
  "Egypt"               => ["Africa"]
  "Réunion"             => ["Africa"]
  "Papua New Guinea"    => ["Oceania"]
}
