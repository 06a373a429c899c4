import test_tabs { css, open_tab, role }
import ../staging { open_changed, saved, standings, type_and_enter, world_country_city }

with test_tabs

test "a new film opens on its own screen, and is reviewed until its facts are known" {
  tab = open_tab("/")
  tab.click("Add film")
  tab.type("Title", " Granite ")
  tab.double_click("Save")
  expect tab.texts(css("h1")) == ["Granite"]
  expect tab.texts(css(".outcome")) == ["Needs review"]

  tab.click("Edit film")
  tab.type("Minutes", "25")
  tab.type("Form", "Documentary")
  type_and_enter(tab, "Countries of production", "portugal")
  tab.click("Save")
  expect tab.texts(css(".outcome"))
    == ["Eligible It can play in Home Ground, Real Lives, and Short Cuts."]
  tab.click("All films")
  expect tab.count(css("tbody .title")) == 9
}

test "a film needs a title and a sensible date, and Cancel adds nothing" {
  tab = open_tab("/")
  tab.click("Add film")
  tab.click("Save")
  expect tab.is_visible("Give the film a title.")
  tab.type("Title", "Granite")
  tab.type("Proposed date", "0027-05-01")
  tab.click("Save")
  expect tab.count(css("input:invalid")) == 1
  tab.type("Proposed date", "1027-05-01")
  tab.click("Save")
  expect tab.is_visible("Check the year. It can't be before 1880.")
  tab.type("Proposed date", "2027-05-01")
  tab.type("Minutes", "0")
  tab.click("Save")
  expect tab.is_visible(role(:heading, "New film"))
  tab.click("Cancel")
  expect tab.count(css("tbody .title")) == 8 and tab.is_disabled("Undo")
}

test "an edit keeps all that it didn't touch, and a date outside the festival is pointed out" {
  tab = open_tab("/?film=1")
  tab.click("Edit film")
  tab.click("Save")
  expect tab.is_disabled("Undo")
  tab.click("Edit film")
  tab.type("Proposed date", "2027-05-20")
  tab.click("Save")
  expect tab.is_visible("It's proposed for May 20, 2027, which is outside the festival.")
  expect world_country_city(standings(tab)) == ["Lost", "Holds", "Holds"]
}

test "each changed fact is shown, and judged" {
  tab = open_tab("/?film=1")
  tab.click("Edit film")
  tab.type("Director", "Rui Sá")
  tab.type("Minutes", "59")
  tab.type("Year completed", "2025")
  tab.click("Save")
  expect tab.is_visible("Rui Sá · Fiction · 59 min")
  expect tab.texts(css(".verdict:nth-child(2) li")) == [
    "World premiere It holds until May 19, 2027.",
    "At least 60 min It runs 59 min.",
    "Completed in 2026 or later It was completed in 2025.",
  ]
  expect tab.texts(css(".outcome")) == ["Eligible It can play in Home Ground."]
}

test "saving trims the space that a backup had round a title, which is a change" {
  tab = open_changed("/?film=6", whole => whole.films[5].details.title = "Marrow ")
  tab.click("Edit film")
  tab.click("Save")
  expect saved(tab).films[5].details.title == "Marrow" and tab.is_enabled("Undo")
}
