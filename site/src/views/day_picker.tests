import test_tabs { css, open_tab }
import ../staging { choose_day, chosen_day, standings, world_country_city }

with test_tabs

test "an earlier day wins back the world premiere and its section, and is saved" {
  tab = open_tab("/?film=2")
  expect tab.count(css(".ticket")) == 9
  expect tab.texts(css(".ticket"))[2..4]
    == ["Sun May 2 World premiere 2 sections", "Mon May 3 Portugal premiere 1 section"]
  choose_day(tab, "May 2")
  expect world_country_city(standings(tab)) == ["Holds", "Holds", "Holds"]
  expect tab.texts(css(".outcome")) == ["Eligible It can play in Main Competition and Panorama."]
  tab.reload()
  expect chosen_day(tab) == ["Sun May 2"]
}

test "a ticket promises no premiere or section that's in doubt" {
  tab = open_tab("/?film=3")
  expect tab.texts(css(".ticket"))[0] == "Fri Apr 30 Porto premiere 1 section"
}

test "a ticket says when there's no premiere left" {
  expect open_tab("/?film=8").texts(css(".ticket"))[0] == "Fri Apr 30 No premiere 0 sections"
}
