const every_country = territory.of_countries(territory.countries)

// Enter picks the first match.
fn picked(typed: Str) -> Text? { matching(typed, every_country).first()?.label }

test "every country is picked by its name" {
  for country in territory.countries { expect picked(country) == Text(country) }
}

test "a country is picked by its initials, if no other has the same" {
  capitals =
    territory.countries.map(country => country.bytes.filter(it => it is 'A'..='Z').utf8_lossy())
  for index, typed in capitals {
    if typed.size < 2 or capitals.count(other => other == typed) > 1 { continue }
    expect picked(typed) == Text(territory.countries[index])
  }
}

test "a city's label is one entry, which names it" (name: names.Name) {
  offered = Territory.city(territory.City { name, country: "Portugal" })
  label = option_for(offered).label
  expect not label.has(',')
  expect named(label, [offered]) == offered
}
