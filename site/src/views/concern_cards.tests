import test_tabs { css, open_tab }
import ./staging { open_changed, opens, today }

with test_tabs

test "the first screen names each clash and each question, with what to do" {
  tab = open_tab("/")
  expect tab.texts(css(".concern h3"))
    == ["A Grammar of Bees", "Night Bus to Tromsø", "Low Tide Radio"]
  expect tab.texts(css(".concern p")) == [
    "Campus film club (Coimbra, Portugal; undated) may spoil the Portugal premiere. Find its date.",
    "Nordic Frames (Aarhus, Denmark; May 3, 2027) would spoil the World premiere. Ask to move it past May 5, 2027, or show the film before it.",
    "Irish Film Week (Braga, Portugal; Apr 18, 2027) would spoil the Portugal premiere. Ask to move it past May 8, 2027.",
  ]
}

test "a clash goes when the film is moved ahead of the booking" {
  tab = open_tab("/?film=2")
  expect tab.count(css(".concern")) == 1
  tab.click(css(".ticket", showing: "May 2"))
  expect tab.count(css(".concern")) == 0
}

test "a long list of things to chase is folded" {
  tab = open_tab("/")
  tab.click("Add film")
  tab.type("Title", "Granite")
  tab.click("Save")
  expect tab.is_visible("A section depends on the film's running time, which isn't known.")
  tab.click("All films")
  expect tab.count(css(".concern")) == 3
  tab.click("Show all 6 things to chase")
  expect tab.count(css(".concern")) == 6
}

test "a screening that only one section counts is explained by that section" {
  tab = open_tab("/?screen=sections")
  tab.click("Private showings")
  tab.visit("/?film=1")
  tab.click("Edit Cast and crew night")
  tab.type(css("input[type=date]"), "")
  tab.click("Save")
  expect tab.texts(css(".concern p")) == [
    "Cast and crew night (Lisbon, Portugal; undated) may spoil the World premiere that Main Competition asks for. Find its date.",
  ]
}

test "a clash leads to its booking, and goes when that's moved" {
  tab = open_tab("/?film=2")
  tab.click("Update this screening")
  expect tab.value("Event or platform") == "Nordic Frames"
  tab.type(css("input[type=date]"), "2027-05-06")
  tab.click("Save")
  expect tab.count(css(".concern")) == 0
}

test "a booking that spoils only the city's premiere has a card" {
  tab = open_tab("/?film=5")
  tab.click(css(".ticket", showing: "May 7"))
  expect tab.texts(css(".concern p")) == [
    "Catch-up TV (Online in Portugal; May 7, 2027) would spoil the Porto premiere. Ask to move it past May 7, 2027, or show the film before it.",
  ]
}

test "going first is suggested only if the festival has a day left before the booking" {
  (first_day, booked, can_go_first) = each(
    (opens, opens, false),
    (opens, opens + 1, true),
    (today - 5, today, false),
    (today - 5, today + 1, true),
  )
  tab = open_changed("/?film=2", whole => {
    whole.festival.opens = first_day
    whole.films[1].screenings[1].day = booked
  })

  expect tab.texts(css(".concern p")).map(it => it.ends_with("or show the film before it."))
    == [can_go_first]
}

test "going first isn't suggested once the festival has closed" {
  tab = open_changed("/?film=2", whole => {
    whole.festival.opens = today - 9
    whole.festival.closes = today - 1
  })

  expect tab.texts(css(".concern p"))[0].ends_with("Ask to move it past May 5, 2027.")
}
