import test_tabs { BrowserTab, css, open_tab }
import ../rules/answers
import ../staging {
  begin_release, begin_screening, choose_backup, choose_day, latest_days, open_changed, opens,
  reached, standings, to_chase, today, type_and_enter, world_country_city,
}

with test_tabs

test "the first screen names each clash and each question, with what to do" {
  tab = open_tab("/")
  expect tab.texts(css(".concern h3"))
    == ["A Grammar of Bees", "Night Bus to Tromsø", "Low Tide Radio"]
  expect to_chase(tab) == [
    "Campus film club (Coimbra, Portugal; undated) may spoil the International premiere. Find its date.",
    "Nordic Frames (Aarhus, Denmark; May 3, 2027) would spoil the World premiere. Ask to move it past May 5, 2027, or show the film before it.",
    "Irish Film Week (Braga, Portugal; Apr 18, 2027) would spoil the Portugal premiere. Ask to move it past May 8, 2027.",
  ]
}

test "a clash goes when the film is moved ahead of the booking" {
  tab = open_tab("/?film=2")
  expect tab.count(css(".concern")) == 1
  choose_day(tab, "May 2")
  expect tab.count(css(".concern")) == 0
}

test "a long list of things to chase is folded" {
  tab = open_tab("/")
  tab.click("Add film")
  tab.type("Title", "Granite")
  tab.click("Save")
  expect tab.is_visible("A section depends on the film's running time, which isn't known.")
  tab.click("All films")
  expect tab.count(css(".concern")) == 3
  tab.click("Show all 6 things to chase")
  expect tab.count(css(".concern")) == 6
}

test "a screening that only one section counts is explained by that section" {
  tab = open_tab("/?screen=sections")
  tab.click("Private showings")
  tab.visit("/?film=1")
  tab.click("Edit Cast and crew night")
  tab.type(css("input[type=date]"), "")
  tab.click("Save")
  expect to_chase(tab) == [
    "Cast and crew night (Lisbon, Portugal; undated) may spoil the World premiere that Main Competition asks for. Find its date.",
  ]
}

test "a clash leads to its booking, and goes when that's moved" {
  tab = open_tab("/?film=2")
  tab.click("Update this screening")
  expect tab.value("Event or platform") == "Nordic Frames"
  tab.type(css("input[type=date]"), "2027-05-06")
  tab.click("Save")
  expect tab.count(css(".concern")) == 0
}

test "a booking that spoils only the city's premiere has a card" {
  tab = open_tab("/?film=5")
  choose_day(tab, "May 7")
  expect to_chase(tab) == [
    "Catch-up TV (Online in Portugal; May 7, 2027) would spoil the Porto premiere. Ask to move it past May 7, 2027, or show the film before it.",
  ]
}

test "going first is suggested only if the festival has a day left before the booking" {
  (first_day, booked, can_go_first) = each(
    (opens, opens, false),
    (opens, opens + 1, true),
    (today - 5, today, false),
    (today - 5, today + 1, true),
  )
  tab = open_changed("/?film=2", whole => {
    whole.festival.opens = first_day
    whole.films[1].screenings[1].day = booked
  })

  expect to_chase(tab).map(it => it.ends_with("or show the film before it.")) == [can_go_first]
}

test "going first isn't suggested once the festival has closed" {
  tab = open_changed("/?film=2", whole => {
    whole.festival.opens = today - 9
    whole.festival.closes = today - 1
  })

  expect to_chase(tab)[0].ends_with("Ask to move it past May 5, 2027.")
}

fn open_after_a_screening_in_oporto() -> BrowserTab {
  tab = open_tab("/?film=1")
  begin_screening(tab, "2027-01-10", city: "Oporto", country: "Portugal")
  tab.click("Save")
  tab
}

test "one click says that a name is another city, and can be undone" {
  tab = open_after_a_screening_in_oporto()
  tab.click("No, another city")
  expect world_country_city(standings(tab)) == ["Lost", "Lost", "Holds"]
    and latest_days(tab).last() == "No limit"
  expect tab.texts(css(".outcome")) == ["Eligible It can play in Panorama."]
  expect tab.count(css(".concern")) == 0
  tab.press("ctrl+z")
  expect world_country_city(standings(tab)) == ["Lost", "Lost", "In doubt"]
}

fn expect_oporto_is_porto(tab: BrowserTab) {
  tab.visit("/?film=1")
  expect world_country_city(standings(tab)) == ["Lost", "Lost", "Lost"]
  expect world_country_city(latest_days(tab)) == ["Jan 9, 2027", "Jan 9, 2027", "Jan 9, 2027"]
  expect tab.texts(css(".outcome")) == ["No section"]
  tab.visit("/?film=6")
  expect world_country_city(standings(tab))[1..] == ["Lost", "Lost"]
  expect world_country_city(latest_days(tab))[1..] == ["Apr 19, 2027", "Apr 19, 2027"]
  expect tab.texts(css(".concern .eyebrow")) == ["Booking clash"]
}

test "a name that's answered as the host city is that city for every film, and in a backup" {
  set_time_limit(120s)
  tab = open_after_a_screening_in_oporto()
  tab.click("Yes, it's Porto")
  tab.visit("/?film=6")
  begin_screening(tab, "2027-04-20", city: " OPORTO ", country: "Portugal")
  expect not tab.is_visible("Yes, it's Porto") and tab.is_visible("“OPORTO” counts as Porto.")
  tab.click("Save")
  expect world_country_city(standings(tab))[1..] == ["Lost", "Lost"]
  expect_oporto_is_porto(tab)

  tab.click("Festival")
  tab.click("Download backup")
  other = open_tab("/?screen=festival", browser: "colleague")
  choose_backup(other, tab.downloads()[0].body)
  other.click("Replace")
  expect_oporto_is_porto(other)
}

test "a release's city is asked about, unless the release reached the whole country" {
  tab = open_tab("/?film=6")
  begin_screening(tab, "2027-06-01", city: "Faro", country: "Portugal")
  tab.click("Save")
  begin_release(tab, "2027-01-10", reached)
  type_and_enter(tab, reached, "Faro")
  tab.click("Save")
  expect world_country_city(standings(tab))[1..] == ["Lost", "In doubt"]
  expect to_chase(tab) == [
    "Online release (Online in Faro; Jan 10, 2027) may spoil the Porto premiere. Is “Faro” Porto?",
  ]

  tab.click("Update this screening")
  type_and_enter(tab, reached, "Portugal")
  expect tab.count(css(".city-question")) == 0
  tab.click("Save")
  expect world_country_city(standings(tab))[1..] == ["Lost", "Lost"]
    and tab.count(css(".concern")) == 0
}

test "the first screen takes an answer too, and a double click gives only one" {
  tab = open_changed("/", whole => {
    whole.festival.answers = answers.none_given
    whole.films.retain(film => film.id == 5 or film.id == 7)
    whole.films[1].screenings[2].day = today - 1
  })

  // This takes the test to Chromium, where the card's link could cover a button.
  tab.resize(390, 800)
  expect not tab.overflows_horizontally(css("html"))
  tab.double_click(css(".concern:first-child button", text: "No, another city"))
  expect to_chase(tab) == [
    "Irish Film Week (Braga, Portugal; Feb 28, 2027) may spoil the Porto premiere. Is “Braga” Porto?",
  ]
}
