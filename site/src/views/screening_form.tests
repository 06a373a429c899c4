// The Salt Cartographer, which is film 1, is a world premiere on April 30, 2027.
import test_tabs { BrowserTab, css, open_tab }
import ../rules/fixtures { lisbon }
import ../rules/screening { Place }
import ../staging {
  begin_release, begin_screening, blocked, latest_days, open_changed, reached, standings, to_chase,
  type_and_enter, world_country_city,
}

with test_tabs

test "a booking in a city spoils the premiere of each territory that it's in" {
  tab = open_tab("/?film=1")
  begin_screening(tab, "2027-04-30", city: "Braga", country: "Portugal")
  expect tab.is_visible("“Braga” counts as a different city from Porto.")
  tab.click("Save")
  expect world_country_city(standings(tab)) == ["Lost", "Lost", "Holds"]

  tab.click("Edit Screening")
  tab.type("City", " porto ")
  tab.click("Save")
  expect world_country_city(standings(tab)) == ["Lost", "Lost", "Lost"]
  expect world_country_city(latest_days(tab)) == ["Apr 29, 2027", "Apr 29, 2027", "Apr 29, 2027"]

  tab.click("Edit Screening")
  tab.click("Unfinished, a work in progress")
  tab.click("Save")
  expect tab.texts(css(".outcome")) == ["Eligible It can play in Main Competition."]
  expect tab.texts(css(".screening .badge")) == ["Private", "Unfinished"]

  tab.click("Edit Screening")
  tab.click("Private, by invitation only")
  tab.click("Save")
  expect world_country_city(standings(tab)) == ["Holds", "Holds", "Holds"]
  expect tab.count(css(".screening")) == 4
}

test "an online release counts where it reached" {
  tab = open_tab("/?film=1")
  begin_release(tab, "2027-01-10", reached)
  tab.click("Save")
  expect tab.is_visible("Choose the territories that it reached.")
  type_and_enter(tab, reached, "portugal")
  tab.click("Save")
  expect world_country_city(standings(tab)) == ["Lost", "Lost", "Lost"]

  tab.click("Edit Online release")
  tab.type("Where", "Online, worldwide")
  type_and_enter(tab, blocked, "portugal")
  tab.click("Save")
  expect world_country_city(standings(tab)) == ["Lost", "Holds", "Holds"]
}

test "a city needs its country, and a country alone leaves the city in doubt" {
  tab = open_tab("/?film=1")
  begin_screening(tab, "2027-01-10", city: "Faro")
  tab.click("Save")
  expect tab.is_visible("Choose the country that Faro is in.")
  tab.type("City", "")
  tab.type("Country", "Portugal")
  tab.click("Save")
  expect world_country_city(standings(tab)) == ["Lost", "Lost", "In doubt"]
  expect tab.texts(css(".effects"))[0] == "Spoils World, Europe, Portugal May spoil Porto"
  expect tab.texts(css(".territory")).has("Porto 1?")
}

test "finding a screening's date ends the review, one way or the other" {
  (date, sections) = each(("2027-05-02", "Panorama"), ("2027-05-03", "Real Lives and Panorama"))
  tab = open_tab("/?film=3")
  tab.click("Edit Campus film club")
  tab.type(css("input[type=date]"), date)
  tab.click("Save")
  expect tab.texts(css(".outcome")) == ["Eligible It can play in {sections}."]
}

test "a form that's left or saved untouched changes nothing" {
  tab = open_tab("/?film=7")
  begin_screening(tab, "2027-01-10")
  tab.press("escape")
  for event in ["Atlantic Reels", "Rental release"] {
    tab.click("Edit {event}")
    tab.click("Save")
  }

  expect tab.is_disabled("Undo")
  tab.click("Add screening")
  expect tab.value(css("input[type=date]")) == ""
}

test "an untouched form for a new screening adds one" {
  tab = open_tab("/?film=2")
  tab.click("Add screening")
  tab.click("Save")
  expect tab.texts(css(".screening .description"))[4..] == ["Screening Undated · Place unknown"]
}

test "removing a booking gives the premiere back, and a double click removes only one" {
  tab = open_tab("/?film=2")
  tab.double_click("Remove Nordic Frames")
  expect world_country_city(standings(tab)) == ["Holds", "Holds", "Holds"]
    and tab.count(css(".screening")) == 3
  tab.click("Undo that")
  expect world_country_city(standings(tab)) == ["Lost", "Holds", "Holds"]
}

test "a release keeps its territories when its date is changed" {
  tab = open_tab("/?film=5")
  tab.click("Edit Catch-up TV")
  tab.type(css("input[type=date]"), "2027-05-04")
  tab.click("Save")
  expect tab.is_visible("Booked for May 4, 2027 · Online in Portugal")
  expect world_country_city(standings(tab)) == ["Lost", "Lost", "Lost"]
}

test "a screening of any kind and place is the same after it's opened and saved" {
  places: List<Place> = [
    :venue(:world),
    :venue(:country("Portugal")),
    :venue(:city(lisbon)),
    :online_in([:city(lisbon), :country("Spain")]),
    :online_except([]),
    :online_except([:country("Peru")]),
  ]
  tab = open_changed("/?film=1", whole => {
    whole.films[0].screenings = List.filled_by(places.size, id => Screening {
      id,
      event: "Showing {id}",
      day: none,
      place: places[id],
      is_private: id % 2 == 0,
      is_unfinished: id < 3,
    })
  })

  for id in 0..places.size {
    tab.click("Edit Showing {id}")
    tab.click("Save")
    expect not tab.is_visible("Save") and tab.is_disabled("Undo")
  }
}

test "a screening with no place puts the country and the city in doubt, and its country is asked for" {
  tab = open_tab("/?film=1")
  begin_screening(tab, "2027-01-10")
  tab.click("Save")
  expect world_country_city(standings(tab)) == ["Lost", "In doubt", "In doubt"]
  expect tab.texts(css(".outcome")) == ["Needs review"]
  expect to_chase(tab)
    == ["Screening (Place unknown; Jan 10, 2027) may spoil the Europe premiere. Find its country."]
}

// Saves one more entry in the new screening's form, and returns what's then left to chase.
fn chased_after(tab: BrowserTab, field: Str, entry: Str) -> List<Text> {
  tab.click("Edit Screening")
  tab.type(field, entry)
  tab.click("Save")
  to_chase(tab)
}

test "a screening's date is asked for, then its country, and then its city if that still matters" {
  tab = open_tab("/?film=6")
  tab.click("Add screening")
  tab.click("Save")
  world = "the World premiere that Main Competition asks for"
  expect to_chase(tab) == ["Screening (Place unknown; undated) may spoil {world}. Find its date."]
  expect chased_after(tab, css("input[type=date]"), "2027-01-10") == [
    "Screening (Place unknown; Jan 10, 2027) may spoil the International premiere. Find its country.",
  ]
  expect chased_after(tab, "Country", "Portugal") == [
    "Screening (Portugal, city unknown; Jan 10, 2027) may spoil the Porto premiere. Find its city.",
  ]
  expect chased_after(tab, "Country", "Mexico").is_empty()
}

test "a release elsewhere leaves the host's premieres alone" {
  (territory, in_portugal) = each(("Spain", "Holds"), ("Lisbon", "Lost"))
  tab = open_tab("/?film=1")
  begin_release(tab, "2027-01-10", reached)
  type_and_enter(tab, reached, territory)
  tab.click("Save")
  expect world_country_city(standings(tab)) == ["Lost", in_portugal, "Holds"]
}

test "a question mark or a dash for the city leaves it in doubt, as a blank does" {
  tab = open_tab("/?film=1")
  begin_screening(tab, "2027-01-10", city: each("?", "-"), country: "Portugal")
  is_called_different = tab.has_text(css(".form-dialog"), "counts as a different city")
  is_asked_about = tab.count(css(".city-question")) > 0
  tab.click("Save")
  expect world_country_city(standings(tab)) == ["Lost", "Lost", "In doubt"]
  expect not is_called_different and not is_asked_about
}

test "a city that may be the host's under another name leaves its premiere in doubt" {
  set_time_limit(120s)
  tab = open_tab("/?film=1")
  city = each("Oporto", "Porto, Portugal", "TBC", "Unknown")
  begin_screening(tab, "2027-01-10", city: city, country: "Portugal")
  tab.click("Save")
  expect world_country_city(standings(tab)) == ["Lost", "Lost", "In doubt"]
  expect tab.texts(css(".outcome")) == ["Needs review"]
  expect tab.texts(css(".verdict:has(.answer.is-in_doubt) h3")) == ["Panorama"]
  expect to_chase(tab) == [
    "Screening ({city}, Portugal; Jan 10, 2027) may spoil the Porto premiere. Is “{city}” Porto?",
  ]
}
