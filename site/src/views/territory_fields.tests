import test_tabs { css, open_tab }
import ../rules/region { Region }
import ../staging { blocked, reached, type_and_enter }

const capitals: List<Text> =
  territory.countries.map(country => country.bytes.filter(it => it is 'A'..='Z').utf8_lossy())

// Enter takes the first row of the list, or the text if there's none.
fn picked(typed: Str) -> Text {
  rows(typed, labeled(every_country), []).first()?.label else typed
}

test "every country is picked by its name" {
  for country in territory.countries { expect picked(country) == Text(country) }
}

test "UK, US and UAE pick their countries, and all other initials stay as typed" {
  expect ["UK", "us", "U.A.E."].map(picked)
    == ["United Kingdom", "United States", "United Arab Emirates"]
  for typed in capitals {
    if typed.size > 1 and typed is not "UK" | "US" | "UAE" { expect picked(typed) == typed }
  }
}

test "the start or a word of any country's name stays as typed, unless it's a name or initials" {
  set_time_limit(120s)
  whole = Set.of((territory.countries.map(it => Text(it)) + capitals).map(it => names.key(it)))
  for country in territory.countries {
    starts = [3, 5, country.size - 1].map(size => Text(country.first_bytes(size).trim()))
    for typed in starts + country.split(' ').list().map(word => Text(word)) {
      if not whole.has(names.key(typed)) { expect picked(typed) == typed }
    }
  }
}

test "in every such field, Enter adds nothing that wasn't asked for" with test_tabs {
  set_time_limit(120s)
  (button, kind, field) = each(
    ("Edit film", "", "Countries of production"),
    ("Add screening", "Online, in some territories", reached),
    ("Add screening", "Online, worldwide", blocked),
  )
  tab = open_tab("/?film=6")
  tab.click(button)
  if not kind.is_empty() { tab.type("Where", kind) }

  // The second time, what's named has left the list, and only partial matches are in it.
  for typed in ["Mexico", "Guinea", "UK", "Korea", "Guinea", "UK", "Korea"] {
    type_and_enter(tab, field, typed)
  }

  tab.click(field)
  expect tab.is_visible(css("[role=option]", text: "Afghanistan"))
  tab.press("enter")
  expect tab.count(css(".field [aria-label^='Remove: ']")) == 4
  for kept in ["Mexico", "Guinea", "United Kingdom", "Korea"] {
    expect tab.is_visible("Remove: {kept}")
  }
}

test "a city's label is one entry, which names it" (name: names.Name) {
  offered = Reach.city(territory.City { name, country: "Portugal" })
  choices = labeled([:country("Portugal"), offered])
  label = choices[1].label
  expect not label.has(',')
  expect named(label, choices)?.entry == offered
}

test "a city is picked by its own name, unless that's a country's or another city's too" {
  cities: List<(names.Name, Country)> = [
    ("Faro", "Portugal"), ("London", "Canada"), ("London", "United Kingdom"),
    ("Singapore", "Singapore"), ("?", "Peru"),
  ]
  offered =
    every_country + cities.map(((name, country)) => Reach.city(territory.City { name, country }))
  expect ["faro", "London", "london (canada)", "Singapore", "?"].map(
    it => rows(it, labeled(offered), [])[0].label
  ) == ["Faro (Portugal)", "London", "London (Canada)", "Singapore", "?"]
}

fn region_called(name: names.Name) -> Reach {
  :region(Region { name, countries: Set.of(["Portugal"]) })
}

fn labels(typed: Str, region_name: names.Name) -> List<Text> {
  rows(typed, labeled([region_called(region_name)] + every_country), []).map(it => it.label)
}

test "the region is listed ahead of the countries, and only its whole name is picked" {
  expect labels("", "Europe")[..3] == ["", "Europe", "Afghanistan"]
  expect labels("europe", "Europe") == ["Europe"] and labels("Eur", "Europe") == ["Eur", "Europe"]
  expect labels("Guin", "Gulf of Guinea")[..3] == ["Guin", "Gulf of Guinea", "Guinea"]
  expect labels("Asia", "Europe").is_empty()
}

test "a country is picked before a region of the same name, which is marked" {
  name: names.Name = each("Ireland", "IRELAND")
  expect labels(each("Ireland", "IRELAND", "ireland"), name) == ["Ireland", "{name} (region)"]
  expect labels("ireland (region)", name) == ["{name} (region)"]
}

test "a region's label is one entry, which names it and nothing else" (name: names.Name) {
  earlier =
    territory.countries[..2].map(it => Reach.region(Region { name, countries: Set.of([it]) }))
  choices = labeled([region_called(name), :country("Portugal"), :country("Peru")] + earlier)
  expect not choices[0].label.has(',') and not choices[0].label.is_blank()
  for choice in choices { expect named(choice.label, choices) == choice }
  expect named("?", choices) is none or choices[0].label == "?"
}
