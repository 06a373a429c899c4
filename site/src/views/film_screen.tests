import test_tabs { css, open_tab }
import ../rules/film { Details }
import ../rules/fixtures { section_with }
import ../rules/region { Region }
import ../rules/screening { Screening }
import ../staging { enter_city, latest_days, open_changed, screenings, standings }

with test_tabs

test "a film's screen gives each premiere's standing, latest day and reason" {
  tab = open_tab("/")
  tab.click(css("tbody a", text: "Night Bus to Tromsø"))
  expect tab.texts(css(".outcome")) == ["Eligible It can play in Panorama."]
  expect tab.texts(css(".premiere h3")) == [
    "World premiere",
    "International premiere",
    "Europe premiere",
    "Portugal premiere",
    "Porto premiere",
  ]
  expect standings(tab) == ["Lost", "Lost", "Lost", "Holds", "Holds"]
  expect latest_days(tab)
    == ["May 2, 2027", "May 2, 2027", "May 2, 2027", "Jun 13, 2027", "Jul 28, 2027"]
  expect tab.texts(css(".premiere .reason")) == [
    "Spoiled by Nordic Frames (Aarhus, Denmark; May 3, 2027).",
    "Spoiled by Nordic Frames (Aarhus, Denmark; May 3, 2027).",
    "Spoiled by Nordic Frames (Aarhus, Denmark; May 3, 2027).",
    "It has to come before Tejo Open Air (Lisbon, Portugal; Jun 14, 2027).",
    "It has to come before Streaming release (Online worldwide; Jul 29, 2027).",
  ]
  tab.back()
  expect tab.texts(css("h1")) == ["Douro Lights Film Festival"]
}

test "an undated screening is named as the reason for a review" {
  tab = open_tab("/?film=3")
  expect standings(tab) == ["Lost", "In doubt", "Lost", "In doubt", "Holds"]
  expect latest_days(tab)
    == ["Oct 31, 2026 at best", "Unknown", "Oct 31, 2026 at best", "Unknown", "No limit"]
  expect tab.texts(css(".verdict h3"))
    == ["Panorama", "Real Lives", "Main Competition", "Home Ground", "Short Cuts"]
  expect tab.texts(css(".verdict .answer"))
    == ["Eligible", "Needs review", "Not eligible", "Not eligible", "Not eligible"]
  expect tab.texts(css(".verdict:nth-child(2) li.is-met")) == [
    "Is a documentary It's a documentary.",
    "World premiere, if made in Portugal This isn't asked of it.",
  ]
  expect tab.texts(css(".verdict:nth-child(2) li.is-in_doubt")) == [
    "Portugal premiere, if made outside Portugal Campus film club (Coimbra, Portugal; undated) may spoil it.",
  ]
  expect tab.texts(css(".verdict li.is-unmet")) == [
    "World premiere Spoiled by Adriatic Docs (Trieste, Italy; Nov 1, 2026).",
    "Made in Portugal It was made in Slovenia and Italy.",
    "At most 30 min It runs 82 min.",
  ]
}

test "the premieres can be seen as a section counts them" {
  tab = open_tab("/?film=6")
  expect standings(tab) == ["Lost", "Holds", "Holds", "Holds", "Holds"]
  expect tab.texts(css(".verdict:first-child li:first-child"))
    == ["World premiere It holds on any day."]
  tab.type("Count showings as", "As Main Competition counts")
  expect standings(tab) == ["Holds", "Holds", "Holds", "Holds", "Holds"]
  expect tab.is_visible("Every showing counts except private and unfinished ones.")
}

test "an address that names no film says so" {
  tab = open_tab(each("/?film=99", "/?film=abc"))
  expect tab.is_visible("This film isn't in the programme.")
  tab.click("All films")
  expect tab.count(css("tbody .title")) == 8
}

test "screenings are listed in order, with what each does to the premieres" {
  tab = open_tab("/?film=2")
  expect tab.texts(css(".screening .description")) == [
    "Buyers' preview Private Shown Feb 15, 2027 · Berlin, Germany",
    "Nordic Frames Booked for May 3, 2027 · Aarhus, Denmark",
    "Tejo Open Air Booked for Jun 14, 2027 · Lisbon, Portugal",
    "Streaming release Booked for Jul 29, 2027 · Online worldwide",
  ]
  expect tab.texts(css(".effects"))
    == ["Not counted", "Spoils World, International, Europe", "Comes after", "Comes after"]
}

test "each territory shows the screenings that count in it" {
  tab = open_tab("/?film=7")

  // The first was in Galway, the second online except in Portugal and Spain, and the third in
  // Braga.
  expect tab.texts(css(".territory")) == [
    "World 1 2 3",
    "Europe 1 2 3",
    "Portugal 3",
    "Porto none",
    "Braga 3",
    "Ireland Made here 1 2",
    "Galway 1 2",
    "Spain none",
  ]
}

test "the tree has a region's countries under it, even if it's named after one, and the others beside it" {
  spain = Region { name: "Spain", countries: Set.of(["Portugal", "Spain"]) }
  tab = open_changed("/?film=7", whole => whole.festival.region = spain)
  expect tab.texts(css("[aria-level='2'] .territory")) == ["Spain 3", "Ireland Made here 1 2"]
  expect tab.texts(css("[aria-level='3'] .territory")) == ["Portugal 3", "Spain none", "Galway 1 2"]
}

test "with no region, the countries are right under the world" {
  tab = open_changed("/?film=1", whole => whole.festival.region = none)
  expect tab.texts(css("[aria-level='2'] .territory"))
    == ["Portugal Made here 3", "Australia 2", "Cabo Verde Made here none"]
}

test "a film with no history asks for it, and a first screening appears in the tree" {
  tab = open_tab("/?film=6")
  tab.click("Remove Rough Cut Lab")
  tab.click("Add its first screening")
  enter_city(tab, "Lima", country: "Peru")
  tab.click("Save")
  expect not tab.is_visible("Add its first screening")
  expect tab.texts(css(".territory")) == [
    "World 1",
    "Europe none",
    "Portugal none",
    "Porto none",
    "Peru 1",
    "Lima 1",
    "Mexico Made here none",
  ]
}

test "a screening has one number everywhere, whatever order it was entered in" {
  tab = open_changed("/?film=7", whole => whole.films[6].screenings.reverse())
  expect screenings(tab) == ["Atlantic Reels", "Rental release", "Irish Film Week"]
  expect tab.texts(css(".territory"))[2..6]
    == ["Portugal 3", "Porto none", "Braga 3", "Ireland Made here 1 2"]
  expect tab.texts(css(".mark .pin[data-tip^='Irish Film Week']")) == ["3"]
}

test "each condition is marked and explained for a film with no facts" {
  tab = open_changed("/?film=6", whole => {
    whole.films[5].details = Details { title: "Marrow" }
    whole.sections = [
      section_with([
        :premiere(:city, :home), :premiere(:world, :abroad), :at_most(30), :finished_since(2026),
        :not_form(:fiction),
      ]),
    ]
  })

  expect tab.texts(css(".verdict li")) == [
    "Porto premiere, if made in Portugal It holds on any day. Its country of production isn't known.",
    "World premiere, if made outside Portugal Spoiled by Rough Cut Lab (Oaxaca, Mexico; Aug 13, 2026). Its country of production isn't known.",
    "At most 30 min Its running time isn't known.",
    "Completed in 2026 or later Its year isn't known.",
    "Isn't a fiction film It's a fiction film.",
  ]
  for index, mark in ["Met", "In doubt", "In doubt", "In doubt", "Not met"] {
    expect tab.attribute(css(".verdict li:nth-child({index + 1}) > span"), "aria-label") == mark
  }
}

test "a film that a section would refuse wherever it was made isn't held for review" {
  // Real Lives asks a world premiere of home films and a Portugal premiere of others, and this one
  // has been shown in Lisbon.
  tab = open_changed("/?film=5", whole => whole.films[4].details.countries.clear())
  expect tab.texts(css(".outcome")) == ["Eligible It can play in Panorama."]
  expect tab.count(css(".concern")) == 0

  reason = "Wherever it was made, it misses one of the conditions."
  expect tab.texts(css(".verdict p")) == [reason]
  tab.visit("/?screen=sections&section=3")
  expect tab.texts(css(".candidate")).has("The Last Ferryman {reason} Not eligible")
}

test "nor is one whose running time couldn't fit a section's limits" {
  tab = open_changed("/?film=1", whole => {
    whole.films[0].details.minutes = none
    whole.sections = [section_with([:at_least(60), :at_most(59)])]
  })

  expect tab.texts(css(".outcome")) == ["No section"]
  expect tab.texts(css(".verdict p")) == ["No running time is within this section's limits."]
}

test "on a phone, the tree's rows don't run into each other" {
  tab = open_changed("/?film=7", whole => {
    edit film = whole.films[6]
    film.details.countries.push("Saint Vincent and the Grenadines")
    for id in 10..22 { film.screenings.push(Screening { ..film.screenings[1], id }) }
  })

  tab.resize(340, 700)
  rows = tab.bounding_boxes(css(".territory"))
  expect rows.size == 9
  for index in 1..rows.size {
    expect rows[index - 1].y + rows[index - 1].height <= rows[index].y
  }
}
