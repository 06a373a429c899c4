import test_tabs { css, open_tab }

const capitals: List<Text> =
  territory.countries.map(country => country.bytes.filter(it => it is 'A'..='Z').utf8_lossy())

// Enter takes the first row of the list, or the text if there's none.
fn picked(typed: Str) -> Text { rows(typed, every_country, []).first()?.label else typed }

test "every country is picked by its name" {
  for country in territory.countries { expect picked(country) == Text(country) }
}

test "UK, US and UAE pick their countries, and all other initials stay as typed" {
  expect ["UK", "us", "U.A.E."].map(picked)
    == ["United Kingdom", "United States", "United Arab Emirates"]
  for typed in capitals {
    if typed.size > 1 and typed is not "UK" | "US" | "UAE" { expect picked(typed) == typed }
  }
}

test "the start or a word of any country's name stays as typed, unless it's a name or initials" {
  set_time_limit(120s)
  whole = Set.of((territory.countries.map(it => Text(it)) + capitals).map(it => names.key(it)))
  for country in territory.countries {
    starts = [3, 5, country.size - 1].map(size => Text(country.first_bytes(size).trim()))
    for typed in starts + country.split(' ').list().map(word => Text(word)) {
      if not whole.has(names.key(typed)) { expect picked(typed) == typed }
    }
  }
}

test "in every such field, Enter adds nothing that wasn't asked for" with test_tabs {
  set_time_limit(120s)
  (button, kind, field) = each(
    ("Edit film", "", "Countries of production"),
    ("Add screening", "Online, in some territories", "Territories reached"),
    ("Add screening", "Online, worldwide", "Blocked in, if anywhere"),
  )
  tab = open_tab("/?film=6")
  tab.click(button)
  if not kind.is_empty() { tab.type("Where", kind) }

  // The second time, what's named has left the list, and only partial matches are in it.
  for typed in ["Mexico", "Guinea", "UK", "Korea", "Guinea", "UK", "Korea"] {
    tab.type(field, typed)
    tab.press("enter")
  }

  tab.click(field)
  expect tab.is_visible(css("[role=option]", text: "Afghanistan"))
  tab.press("enter")
  expect tab.count(css(".field [aria-label^='Remove: ']")) == 4
  for kept in ["Mexico", "Guinea", "United Kingdom", "Korea"] {
    expect tab.is_visible("Remove: {kept}")
  }
}

test "a city's label is one entry, which names it" (name: names.Name) {
  offered = Reach.city(territory.City { name, country: "Portugal" })
  label = option_for(offered).label
  expect not label.has(',')
  expect named(label, [:country("Portugal"), offered]) == offered
}

test "a city is picked by its own name, unless that's a country's or another city's too" {
  cities: List<(names.Name, Country)> = [
    ("Faro", "Portugal"), ("London", "Canada"), ("London", "United Kingdom"),
    ("Singapore", "Singapore"), ("?", "Peru"),
  ]
  offered =
    every_country + cities.map(((name, country)) => Reach.city(territory.City { name, country }))
  expect ["faro", "London", "london (canada)", "Singapore", "?"].map(
    it => rows(it, offered, [])[0].label
  ) == ["Faro (Portugal)", "London", "London (Canada)", "Singapore", "?"]
}
