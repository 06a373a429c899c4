// What the fields for several countries or territories take, by Enter or from the list.
import test_tabs { BrowserTab, css, open_tab }
import ../rules/region { Region }
import ../rules/territory { City }
import ../staging {
  begin_release, billing, blocked, cards, enter_city, expect_entries, open_changed,
  open_festival_form, reached, save_region, standings, type_and_enter, world_country_city,
}

with test_tabs

// Countries

const capitals: List<Text> =
  territory.countries.map(country => country.bytes.filter(it => it is 'A'..='Z').utf8_lossy())

// Enter takes the first row of the list, or the text if there's none.
fn picked(typed: Str) -> Text {
  rows(typed, labeled(every_country), []).first()?.label else typed
}

test "every country is picked by its name" {
  for country in territory.countries { expect picked(country) == Text(country) }
}

test "UK, US and UAE pick their countries, and all other initials stay as typed" {
  expect ["UK", "us", "U.A.E."].map(picked)
    == ["United Kingdom", "United States", "United Arab Emirates"]
  for typed in capitals {
    if typed.size > 1 and typed is not "UK" | "US" | "UAE" { expect picked(typed) == typed }
  }
}

test "the start or a word of any country's name stays as typed, unless it's a name or initials" {
  set_time_limit(120s)
  whole = Set.of((territory.countries.map(it => Text(it)) + capitals).map(it => names.key(it)))
  for country in territory.countries {
    starts = [3, 5, country.size - 1].map(size => Text(country.first_bytes(size).trim()))
    for typed in starts + country.split(' ').list().map(word => Text(word)) {
      if not whole.has(names.key(typed)) { expect picked(typed) == typed }
    }
  }
}

test "Enter takes a whole name, or the usual initials" {
  tab = open_tab("/?film=1")
  begin_release(tab, "2027-01-10", reached)
  for typed in ["south korea", "UK", "Guinea"] { type_and_enter(tab, reached, typed) }

  tab.click("Save")
  expect tab.is_visible("Shown Jan 10, 2027 · Online in South Korea, United Kingdom, and Guinea")
}

test "a release in the UK or the US isn't entered as somewhere else" {
  tab = open_tab("/?film=1")
  begin_release(tab, "2027-01-10", reached)
  for typed in ["UK", "US"] { type_and_enter(tab, reached, typed) }

  tab.click("Save")
  expect tab.texts(css(".screening small"))[0]
    == "Shown Jan 10, 2027 · Online in United Kingdom and United States"
}

test "Enter leaves part of a name, or unusual initials, to stop the form" {
  typed = each("Korea", "America", "SA", "GB")
  tab = open_tab("/?film=1")
  begin_release(tab, "2027-01-10", reached)
  type_and_enter(tab, reached, typed)
  tab.click("Save")
  expect tab.is_visible("“{typed}” isn't in the list. Correct it, or remove it.")
}

test "part of a name offers each match, which a click or the arrow keys take" {
  (presses, country) = each((1, "North Korea"), (2, "South Korea"))
  tab = open_tab("/?film=1")
  begin_release(tab, "2027-01-10", reached)
  tab.type(reached, "Korea")
  expect tab.texts(css("[role=option]"))
    == ["Leave it as “Korea”", "North Korea", "South Korea", "Seoul (South Korea)"]
  if each(true, false) {
    tab.click(css("[role=option]", text: country))
  } else {
    for _ in 0..presses { tab.press("down") }
    tab.press("enter")
  }

  tab.click("Save")
  expect tab.is_visible("Shown Jan 10, 2027 · Online in {country}")
}

test "in every such field, Enter adds nothing that wasn't asked for" {
  set_time_limit(120s)
  (button, kind, field) = each(
    ("Edit film", "", "Countries of production"),
    ("Add screening", "Online, in some territories", reached),
    ("Add screening", "Online, worldwide", blocked),
  )
  tab = open_tab("/?film=6")
  tab.click(button)
  if not kind.is_empty() { tab.type("Where", kind) }

  // The second time, what's named has left the list, and only partial matches are in it.
  for typed in ["Mexico", "Guinea", "UK", "Korea", "Guinea", "UK", "Korea"] {
    type_and_enter(tab, field, typed)
  }

  tab.click(field)
  expect tab.is_visible(css("[role=option]", text: "Afghanistan"))
  tab.press("enter")
  expect tab.count(css(".field [aria-label^='Remove: ']")) == 4
  for kept in ["Mexico", "Guinea", "United Kingdom", "Korea"] {
    expect tab.is_visible("Remove: {kept}")
  }
}

// Entries that aren't in the list

test "a territory that's typed but not picked is kept, and one that's unknown stops the form" {
  tab = open_tab("/?film=1")
  begin_release(tab, "2027-01-10", reached)
  tab.paste(reached, "spain, Benelux, SPAIN,")
  tab.click("Save")
  expect tab.is_visible("“Benelux” isn't in the list. Correct it, or remove it.")
  tab.click("Remove: Benelux")
  tab.type(reached, "Iberia")
  tab.click("Save")
  tab.click("Remove: Iberia")
  tab.type(reached, "portugal")
  tab.click("Save")
  expect tab.is_visible("Shown Jan 10, 2027 · Online in Spain and Portugal")
}

test "a blocked country that's unknown stops the form" {
  tab = open_tab("/?film=1")
  begin_release(tab, "2027-01-10", blocked)
  tab.type(blocked, "Iberia")
  tab.click("Save")
  expect tab.is_visible("“Iberia” isn't in the list. Correct it, or remove it.")
}

test "a country of production that's unknown stops the form" {
  tab = open_tab("/?film=2")
  tab.click("Edit film")
  tab.type("Countries of production", "Portgual")
  tab.click("Save")
  expect tab.is_visible("“Portgual” isn't in the list. Correct it, or remove it.")
}

// Cities

test "a city's label is one entry, which names it" (name: names.Name) {
  offered = Reach.city(City { name, country: "Portugal" })
  choices = labeled([:country("Portugal"), offered])
  label = choices[1].label
  expect not label.has(',')
  expect named(label, choices)?.entry == offered
}

test "a city is picked by its own name, unless that's a country's or another city's too" {
  cities: List<(names.Name, Country)> = [
    ("Faro", "Portugal"), ("London", "Canada"), ("London", "United Kingdom"),
    ("Singapore", "Singapore"), ("?", "Peru"),
  ]
  offered = every_country + cities.map(((name, country)) => Reach.city(City { name, country }))
  expect ["faro", "London", "london (canada)", "Singapore", "?"].map(
    it => rows(it, labeled(offered), [])[0].label
  ) == ["Faro (Portugal)", "London", "London (Canada)", "Singapore", "?"]
}

test "a city that's typed just as the list shows it isn't entered as its whole country" {
  tab = open_tab("/?film=1")
  begin_release(tab, "2027-01-10", reached)
  tab.type(reached, "Lisb")
  listed = tab.texts(css("[role=option]", showing: "Lisbon"))[0]
  tab.type(reached, "")
  tab.paste(reached, listed)
  tab.click("Save")
  expect world_country_city(standings(tab)) == ["Lost", "Lost", "Holds"]
}

test "a release that reached a city called “?” isn't entered as its whole country" {
  tab = open_changed("/?film=1", whole => {
    whole.films[1].screenings[0].place = :venue(:city(City { name: "?", country: "Portugal" }))
  })

  begin_release(tab, "2027-01-10", reached)
  tab.type(reached, "Portugal")
  tab.click(css("[role=option]", text: "? (Portugal)"))
  tab.click("Save")
  expect world_country_city(standings(tab)) == ["Lost", "Lost", "In doubt"]
}

// The festival's region

fn region_called(name: names.Name) -> Reach {
  :region(Region { name, countries: Set.of(["Portugal"]) })
}

fn labels(typed: Str, region_name: names.Name) -> List<Text> {
  rows(typed, labeled([region_called(region_name)] + every_country), []).map(it => it.label)
}

test "the region is listed ahead of the countries, and only its whole name is picked" {
  expect labels("", "Europe")[..3] == ["", "Europe", "Afghanistan"]
  expect labels("europe", "Europe") == ["Europe"] and labels("Eur", "Europe") == ["Eur", "Europe"]
  expect labels("Guin", "Gulf of Guinea")[..3] == ["Guin", "Gulf of Guinea", "Guinea"]
  expect labels("Asia", "Europe").is_empty()
}

test "a country is picked before a region of the same name, which is marked" {
  name: names.Name = each("Ireland", "IRELAND")
  expect labels(each("Ireland", "IRELAND", "ireland"), name) == ["Ireland", "{name} (region)"]
  expect labels("ireland (region)", name) == ["{name} (region)"]
}

test "a region's label is one entry, which names it and nothing else" (name: names.Name) {
  earlier =
    territory.countries[..2].map(it => Reach.region(Region { name, countries: Set.of([it]) }))
  choices = labeled([region_called(name), :country("Portugal"), :country("Peru")] + earlier)
  expect not choices[0].label.has(',') and not choices[0].label.is_blank()
  for choice in choices { expect named(choice.label, choices) == choice }
  expect named("?", choices) is none or choices[0].label == "?"
}

fn expect_refused(tab: BrowserTab, field: Str, typed: Str) {
  type_and_enter(tab, field, typed)
  tab.click("Save")
  expect tab.is_visible("“{typed}” isn't in the list. Correct it, or remove it.")
}

test "part of the region's name, or another continent, stops a release's form" {
  set_time_limit(120s)
  field = each(reached, blocked)
  tab = open_tab("/?film=6")
  begin_release(tab, "2027-01-10", field)
  tab.click(field)
  expect tab.texts(css("[role=option]"))[1..3] == ["Europe", "Afghanistan"]
  for typed in ["Eur", "Asia"] {
    expect_refused(tab, field, typed)
    tab.click("Remove: {typed}")
  }
}

test "the region isn't a country of production, or one of its own countries" {
  tab = open_tab("/?film=6")
  tab.click("Edit film")
  expect_refused(tab, "Countries of production", "Europe")
  expect_refused(open_festival_form(), "Countries in the region", "Europe")
}

test "a festival with no region offers none" {
  field = each(reached, blocked)
  tab = open_changed("/?film=6", whole => whole.festival.region = none)
  begin_release(tab, "2027-01-10", field)
  expect_refused(tab, field, "Europe")
}

test "Enter takes the country that a region is named after, and the list has the region" {
  set_time_limit(120s)
  tab = open_festival_form()
  enter_city(tab, "Belfast", country: "United Kingdom")
  save_region(tab, "Ireland", "Ireland, United Kingdom,")
  tab.visit("/?film=6")
  begin_release(tab, "2027-01-10", reached)
  type_and_enter(tab, reached, "Ireland")
  tab.click("Save")
  expect billing(tab) == ["United Kingdom premiere"]

  tab.click("Edit Online release")
  tab.click("Remove: Ireland")
  tab.type(reached, "Ireland")
  expect tab.texts(css("[role=option]")) == ["Ireland", "Ireland (region)", "Galway (Ireland)"]
  tab.click(css("[role=option]", text: "Ireland (region)"))
  tab.click("Save")
  expect cards(tab)[1..] == List.filled(4, Text("Lost, Jan 9, 2027"))

  // Changing another entry doesn't turn the region into the country.
  tab.click("Edit Online release")
  type_and_enter(tab, reached, "Peru")
  expect_entries(tab, ["Ireland (region)", "Peru"])
}

test "a region whose name has a semicolon is picked from the list" {
  set_time_limit(120s)
  tab = open_festival_form()
  save_region(tab, "North; South", "Portugal, Spain,")
  tab.visit("/?film=6")
  begin_release(tab, "2027-01-10", blocked)
  tab.type(blocked, "North")
  tab.click(css("[role=option]", text: "North; South"))
  tab.click("Save")
  expect tab.is_visible("Shown Jan 10, 2027 · Online worldwide except North; South")
  expect cards(tab)[1..3] == ["Lost, Jan 9, 2027", "Holds, No limit"]
  expect billing(tab) == ["North; South premiere"]
}

test "Enter takes a region whose name has a comma, if it's typed without that" {
  set_time_limit(120s)
  tab = open_festival_form()
  save_region(tab, "Spain, Portugal", "Portugal, Spain,")
  tab.visit("/?film=6")
  begin_release(tab, "2027-01-10", reached)
  type_and_enter(tab, reached, "Spain Portugal")
  expect_entries(tab, ["Spain Portugal"])
  tab.click("Save")
  expect tab.is_visible("Shown Jan 10, 2027 · Online in Spain, Portugal")
  expect cards(tab) == ["Lost, Aug 12, 2026"] + List.filled(4, Text("Lost, Jan 9, 2027"))
}
