// The international and regional premieres, as a programmer meets them in the sample.
import test_tabs { css, open_tab }
import ../staging {
  begin_release, begin_screening, billing, cards, open_changed, reached, to_chase, type_and_enter,
}

with test_tabs

test "an international premiere follows the film's countries, and outlasts a regional one" {
  set_time_limit(120s)
  tab = open_tab("/?film=4")
  tab.click("Remove Director's channel")
  expect billing(tab) == ["International premiere"]

  begin_screening(tab, "2027-04-10", city: "Tokyo", country: "Japan")
  tab.click("Save")
  expect cards(tab)[1] == "Lost, Apr 9, 2027" and billing(tab) == ["Europe premiere"]
  expect to_chase(tab) == [
    "Screening (Tokyo, Japan; Apr 10, 2027) would spoil the International premiere. Ask to move it past May 1, 2027.",
  ]

  tab.click("Edit film")
  type_and_enter(tab, "Countries of production", "Japan")
  tab.click("Save")
  expect billing(tab) == ["International premiere"] and to_chase(tab).is_empty()

  tab.click("Edit film")
  type_and_enter(tab, "Countries of production", "Spain")
  tab.click("Save")
  begin_screening(tab, "2027-01-10", city: "Madrid", country: "Spain")
  tab.click("Save")
  expect cards(tab)[2] == "Lost, Jan 9, 2027" and billing(tab) == ["International premiere"]
}

test "a release counts once it reaches abroad, and a screening with no country raises a doubt" {
  set_time_limit(120s)
  tab = open_tab("/?film=6")
  begin_release(tab, "2027-01-10", reached)
  type_and_enter(tab, reached, "Mexico")
  tab.click("Save")
  expect billing(tab) == ["International premiere"]

  tab.click("Edit Online release")
  type_and_enter(tab, reached, "Guatemala")
  tab.click("Save")
  expect cards(tab)[1] == "Lost, Jan 9, 2027" and billing(tab) == ["Europe premiere"]

  tab.click("Edit Online release")
  tab.type("Where", "At a venue")
  tab.click("Save")
  expect cards(tab)[1..] == List.filled(4, Text("In doubt, Jan 9, 2027"))
  expect tab.texts(css(".outcome .answer")) == ["Needs review"]
}

test "a section that asks for an international premiere asks a home film for a world one" {
  set_time_limit(120s)
  tab = open_tab("/?screen=sections")
  tab.click("Add section")
  tab.type("Section name", "Horizons")
  tab.type("Territory", "international audiences")
  tab.click("Online releases")
  expect tab.is_visible("A home film needs a world premiere instead.")
  expect tab.texts(css(".candidate.is-met a"))
    == ["The Salt Cartographer", "Paper Herons", "Marrow"]
  expect tab.texts(css(".candidate.is-in_doubt a")) == ["A Grammar of Bees"]
  expect tab.count(css(".candidate.is-unmet")) == 4

  tab.click("The Salt Cartographer")
  expect cards(tab)[1] == "Doesn't apply, Doesn't apply"
  expect tab.texts(css(".premiere .reason"))[1]
    == "A home film has none. It was made in Portugal and Cabo Verde."
  begin_screening(tab, "2027-01-10", city: "Praia", country: "Cabo Verde")
  tab.click("Save")
  expect billing(tab) == ["Europe premiere"]
  expect tab.texts(
    css(".verdict:last-child h3, .verdict:last-child .answer, .verdict:last-child li")
  )
    == [
      "Horizons",
      "Not eligible",
      "International premiere A home film needs its world premiere. Spoiled by Screening (Praia, Cabo Verde; Jan 10, 2027).",
    ]
}

test "a film's countries are chased while its international premiere is in doubt without them" {
  tab = open_changed("/?film=6", whole => {
    whole.sections.retain(section => section.name != "Home Ground")
    whole.films[5].details.countries.clear()
    whole.films[7].details.countries.clear()
  })

  expect cards(tab)[1] == "In doubt, Aug 12, 2026" and billing(tab) == ["Europe premiere"]
  expect tab.texts(css(".premiere .reason"))[1]
    == "Rough Cut Lab (Oaxaca, Mexico; Aug 13, 2026) may spoil it. Its country of production isn't known."
  expect tab.texts(css(".outcome .answer")) == ["Needs review"]
  expect to_chase(tab) == [
    "The International premiere depends on the film's countries of production, which aren't known.",
  ]

  tab.visit("/?film=8")
  expect cards(tab)[1].starts_with("Lost") and to_chase(tab).is_empty()
  expect tab.texts(css(".outcome")) == ["No section"]
}

test "“International” is never broken, and a long region name fits a phone" {
  set_time_limit(120s)
  tab = open_tab("/?film=6")
  for width in [340, 390, 500, 760, 1280] {
    tab.resize(width, 800)
    headings = tab.bounding_boxes(css(".premiere h3"))
    expect headings[1].height == headings[0].height
    expect not tab.overflows_horizontally(css("html"))
  }

  tab.click("Festival")
  tab.click("Edit festival")
  tab.type("Region name", "Mitteleuropäischmittelmeeranrainerstaatengemeinschaft")
  tab.click("Save")
  tab.resize(340, 700)
  for address in ["/?screen=festival", "/", "/?film=2", "/?film=6", "/?screen=sections"] {
    tab.visit(address)
    expect not tab.overflows_horizontally(css("html"))
  }
}
