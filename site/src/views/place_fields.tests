// Naming the festival's region in a release, as a programmer meets it in the sample.
import test_tabs { BrowserTab, css, open_tab }
import ../rules/continents
import ../rules/fixtures
import ../rules/names { Name }
import ../staging {
  begin_release, billing, blocked, cards, choose_backup, expect_entries, open_changed,
  open_festival_form, reached, save_region, standings, to_chase, type_and_enter, world_country_city,
}

with test_tabs

test "a release in Europe reads so, spoils what its countries would, and adds no rows" {
  set_time_limit(120s)
  tab = open_tab("/?film=6")
  begin_release(tab, "2027-04-10", reached)
  type_and_enter(tab, reached, "europe")
  tab.click("Save")
  expect tab.is_visible("Booked for Apr 10, 2027 · Online in Europe")
  expect cards(tab)[1..] == List.filled(4, Text("Lost, Apr 9, 2027"))
  expect tab.texts(css(".outcome")) == ["No section"]
  expect to_chase(tab) == [
    "Online release (Online in Europe; Apr 10, 2027) would spoil the World premiere that Main Competition asks for. Ask to move it past May 6, 2027.",
  ]
  expect tab.texts(css(".territory"))
    == ["World 1 2", "Europe 2", "Portugal 2", "Porto 2", "Mexico Made here 1", "Oaxaca 1"]

  tab.click("Edit Online release")
  tab.type(css("input[type=date]"), "2027-05-07")
  tab.click("Save")
  expect billing(tab) == ["International premiere"] and cards(tab)[1] == "Holds, May 6, 2027"
}

test "a release that's blocked in Europe leaves its premiere, whatever else is blocked" {
  set_time_limit(120s)
  tab = open_tab("/?film=4")
  steps: List<(Text, Text)> = [
    ("Europe", "Europe"),
    ("Japan", "Europe and Japan"),
    ("Spain", "Europe, Japan, and Spain"),
  ]
  for (typed, described) in steps {
    tab.click("Edit Director's channel")
    type_and_enter(tab, blocked, typed)
    tab.click("Save")
    expect tab.is_visible("Shown Dec 31, 2026 · Online worldwide except {described}")
    expect billing(tab) == ["Europe premiere"]
    expect cards(tab)[1..] == ["Lost, Dec 30, 2026"] + List.filled(3, Text("Holds, No limit"))
  }

  // Spain was entered by itself, so it outlasts the region.
  tab.click("Edit Director's channel")
  tab.click("Remove: Europe")
  expect_entries(tab, ["Japan", "Spain"])
}

test "the region stays one entry after a reload or a backup, and one click removes it" {
  set_time_limit(120s)
  tab = open_tab("/?film=1")
  begin_release(tab, "", reached)
  for typed in ["Europe", "Canada"] { type_and_enter(tab, reached, typed) }
  tab.click("Save")
  expect standings(tab) == ["In doubt", "Doesn't apply", "In doubt", "In doubt", "In doubt"]
  expect to_chase(tab) == [
    "Online release (Online in Europe and Canada; undated) may spoil the World premiere. Find its date.",
  ]

  tab.click("Edit Online release")
  expect_entries(tab, ["Europe", "Canada"])
  tab.click("Cancel")
  tab.reload()
  tab.click("Edit Online release")
  expect_entries(tab, ["Europe", "Canada"])
  tab.click("Cancel")
  tab.click("Festival")
  tab.click("Download backup")

  other = open_tab("/?screen=festival", browser: "colleague")
  choose_backup(other, tab.downloads()[0].body)
  other.click("Replace")
  other.visit("/?film=1")
  other.click("Edit Online release")
  expect_entries(other, ["Europe", "Canada"])
  other.click("Remove: Europe")
  other.click("Save")
  expect standings(other) == ["In doubt", "Doesn't apply", "Holds", "Holds", "Holds"]
  expect billing(other) == ["Europe premiere"] and cards(other)[2] == "Holds, Jun 30, 2027"
}

test "a release can be blocked in a region of one's own" {
  set_time_limit(120s)
  tab = open_festival_form()
  save_region(tab, "Iberia", "Portugal, Spain,")
  tab.visit("/?film=6")
  begin_release(tab, "2027-01-10", blocked)
  type_and_enter(tab, blocked, "Iberia")
  tab.click("Save")
  expect tab.is_visible("Shown Jan 10, 2027 · Online worldwide except Iberia")
  expect cards(tab)[1..3] == ["Lost, Jan 9, 2027", "Holds, No limit"]
  expect billing(tab) == ["Iberia premiere"]
}

fn notes(tab: BrowserTab) -> List<Text> { tab.texts(css(".earlier-region")) }

const as_entered = "is as it was when it was entered"

test "a release keeps its region's countries when the festival's change, until it's entered again" {
  set_time_limit(120s)
  tab = open_changed("/?screen=festival", whole => {
    whole.films[3].screenings[1].place = :online_except([:region(continents.europe)])
  })

  tab.click("Edit festival")
  tab.click("Remove: Russia")
  type_and_enter(tab, "Countries in the region", "Cyprus")
  tab.click("Save")
  tab.visit("/?film=4")
  expect tab.is_visible("Shown Dec 31, 2026 · Online worldwide except Europe")
  expect billing(tab) == ["Portugal premiere"]
  expect notes(tab) == ["“Europe” {as_entered}, with Russia, and without Cyprus."]

  tab.click("Edit Director's channel")
  type_and_enter(tab, blocked, "Japan")
  expect_entries(tab, ["Europe (earlier)", "Japan"])
  tab.click("Save")
  expect billing(tab) == ["Portugal premiere"]

  tab.click("Edit Director's channel")
  type_and_enter(tab, blocked, "Europe")
  expect_entries(tab, ["Europe (earlier)", "Japan", "Europe"])
  tab.click("Remove: Europe (earlier)")
  tab.click("Save")
  expect billing(tab) == ["Europe premiere"] and notes(tab).is_empty()
}

test "a region is the same one when a country has been removed and added again" {
  set_time_limit(120s)
  tab = open_tab("/?film=4")
  tab.click("Edit Director's channel")
  type_and_enter(tab, blocked, "Europe")
  tab.click("Save")
  tab.click("Festival")
  tab.click("Edit festival")
  tab.click("Remove: Russia")
  type_and_enter(tab, "Countries in the region", "Russia")
  expect tab.value("Region") == "Europe"
  tab.click("Save")

  tab.visit("/?film=4")
  tab.click("Edit Director's channel")
  expect_entries(tab, ["Europe"])
  expect notes(tab).is_empty()
  type_and_enter(tab, blocked, "Europe")
  expect_entries(tab, ["Europe"])
  tab.click("Save")
  expect tab.is_visible("Shown Dec 31, 2026 · Online worldwide except Europe")

  tab.click("Festival")
  tab.click("Edit festival")
  tab.click("Remove: Russia")
  tab.click("Save")
  tab.visit("/?film=4")
  tab.click("Edit Director's channel")
  expect_entries(tab, ["Europe (earlier)"])
  expect tab.texts(css(".form-dialog .earlier-region")) == ["“Europe” {as_entered}, with Russia."]
}

test "a region that another tab replaces or removes is still what an open form has entered" {
  set_time_limit(120s)
  festival_tab = open_changed("/?screen=festival", whole => whole.festival.region = fixtures.iberia)
  tab = open_tab("/?film=6")
  begin_release(tab, "2027-01-10", reached)
  type_and_enter(tab, reached, "Iberia")
  expect notes(tab).is_empty()
  festival_tab.click("Edit festival")
  festival_tab.type("Region", each("Europe", "None"))
  festival_tab.click("Save")

  type_and_enter(tab, reached, "Peru")
  expect_entries(tab, ["Iberia", "Peru"])
  expect notes(tab) == ["“Iberia” {as_entered}: Portugal and Spain."]
  tab.click("Save")
  tab.reload()
  expect tab.is_visible("Shown Jan 10, 2027 · Online in Iberia and Peru") and notes(tab).is_empty()
  expect world_country_city(standings(tab)) == ["Lost", "Lost", "Lost"]
}

test "a long region name fits a phone, in a release's row and in its form" {
  set_time_limit(120s)
  name: Name = "Mitteleuropäischmittelmeeranrainerstaatengemeinschaft"
  tab = open_changed("/?film=4", whole => {
    whole.festival.region = Region { name, countries: Set.of(["Portugal"]) }
    whole.films[3].screenings[1].place =
      :online_except([:region(Region { ..fixtures.iberia, name })])
  })

  tab.resize(340, 700)
  expect notes(tab).size == 1 and not tab.overflows_horizontally(css("html"))
  tab.click("Edit Director's channel")
  expect not tab.overflows_horizontally(css(".form-dialog"))
}
