import test_tabs { css, open_tab }
import ../staging { enter_city, open_festival_form }

with test_tabs

test "moving the festival to another city works every premiere out again" {
  tab = open_festival_form()
  enter_city(tab, "Vigo", country: "Spain")
  tab.click("Unfinished cuts")
  tab.click("Save")
  expect tab.texts(css(".facts dd")) == [
    "Vigo, Spain",
    "Europe, 52 countries",
    "Apr 30, 2027 to May 8, 2027",
    "Every showing counts except private and unfinished ones.",
  ]
  tab.click("Films")
  expect tab.count(css(".billing"), showing: "World premiere") == 2
  expect tab.count(css(".billing"), showing: "Spain premiere") == 4
  expect tab.count(css(".wreath"), showing: "International premiere") == 1

  // The undated screening in Coimbra may have been A Grammar of Bees' first abroad.
  expect tab.texts(css(".marquee dd")) == ["7", "1", "0"]
}

test "a new festival is checked, and starts with no films and the same sections" {
  tab = open_tab("/")
  tab.click("Set up your own festival")
  tab.click("Start a new festival")
  expect tab.is_visible("This removes the 8 films here now, and keeps the sections.")
  for (problem, field, entry) in [
    ("Give the festival a name.", "Name", "Harbour Days"),
    ("Enter its city.", "City", "Sydney"),
    ("Choose its country.", "Country", "Australia"),
    ("Enter its opening day.", "Opens", "2027-06-10"),
    ("Enter its closing day.", "Closes", "2027-06-09"),
    ("It can't close before it opens.", "Closes", "2028-06-10"),
    ("It can't last more than a year.", "Closes", "2027-06-10"),
  ] {
    tab.click("Save")
    expect tab.is_visible(problem)
    tab.type(field, entry)
  }

  tab.click("Save")
  expect tab.texts(css("h1")) == ["Harbour Days"] and not tab.is_visible("Set up your own festival")
  expect tab.is_visible("No films yet. Add one to see which sections can take it.")
  tab.click("Sections")
  expect tab.count(css(".choice"), showing: "0 eligible") == 5
}

test "films that new dates leave outside the festival are pointed out" {
  tab = open_festival_form()
  tab.type("Closes", "2027-05-05")
  tab.click("Save")
  tab.click("Films")
  expect tab.count(css(".proposed"), showing: "Outside the festival") == 2
}

test "a film that's proposed for the day before the opening is pointed out too" {
  tab = open_festival_form()
  tab.type("Opens", "2027-05-01")
  tab.click("Save")
  tab.click("Films")
  expect tab.texts(css(".proposed"))[..2] == ["Apr 30, 2027 Outside the festival", "May 1, 2027"]
}

test "the festival's switches outlast another edit, and a new section starts with them" {
  tab = open_festival_form()
  tab.click("Online releases")
  tab.click("Private showings")
  tab.click("Save")
  tab.click("Edit festival")
  tab.type("Name", "Douro Nights")
  tab.click("Save")
  expect tab.is_visible("Every showing counts except online ones.")
  tab.click("Sections")
  tab.click("Add section")
  expect tab.is_checked("Private showings") and not tab.is_checked("Online releases")
}

test "respelling the festival's city warns that the old name will be asked about" {
  warning = "The page will ask whether “Porto” is Oporto."
  tab = open_festival_form()
  tab.type("City", "Oporto")
  expect tab.is_visible(warning)
  tab.type("Country", "Spain")
  expect not tab.is_visible(warning)
  expect tab.is_visible("This drops 3 answers about city names.")
}

test "a festival can last 366 days, each with its ticket, and no longer" {
  set_time_limit(120s)
  tab = open_festival_form()
  tab.type("Closes", "2028-04-30")
  tab.click("Save")
  expect tab.is_visible("It can't last more than a year.")
  tab.type("Closes", "2028-04-29")
  tab.click("Save")
  tab.visit("/?film=2")
  tickets = tab.texts(css(".ticket"))
  expect tickets.size == 366 and tickets[365] == "Sat Apr 29 No premiere 0 sections"
}
