import test_tabs { css, open_tab }
import ../staging { choose_day, chosen_day, standings, world_country_city }

with test_tabs

test "an earlier day wins back the world premiere and its section, and is saved" {
  tab = open_tab("/?film=2")
  expect tab.count(css(".ticket")) == 9
  expect tab.texts(css(".ticket"))[2..4]
    == ["Sun May 2 World premiere 2 sections", "Mon May 3 Portugal premiere 1 section"]
  choose_day(tab, "May 2")
  expect world_country_city(standings(tab)) == ["Holds", "Holds", "Holds"]
  expect tab.texts(css(".outcome")) == ["Eligible It can play in Main Competition and Panorama."]
  tab.reload()
  expect chosen_day(tab) == ["Sun May 2"]
}

test "a change can be undone and redone, and the same choice twice is one step" {
  tab = open_tab("/?film=2")
  choose_day(tab, "May 2")
  choose_day(tab, "May 2")
  tab.click("Undo")
  expect chosen_day(tab) == ["Wed May 5"] and tab.is_disabled("Undo")
  tab.click("Redo")
  expect chosen_day(tab) == ["Sun May 2"]
  tab.press("ctrl+z")
  expect chosen_day(tab) == ["Wed May 5"]
  tab.press("ctrl+shift+z")
  expect chosen_day(tab) == ["Sun May 2"]
}

test "two tabs keep each other's changes, and neither can undo the other's" {
  (first, second) = (open_tab("/?film=2"), open_tab("/?film=3"))
  choose_day(first, "May 1")
  choose_day(second, "May 7")
  expect first.is_disabled("Undo")
  first.visit("/?film=3")
  expect chosen_day(first) == ["Fri May 7"]
  second.click("Undo")
  second.visit("/?film=2")
  expect chosen_day(second) == ["Sat May 1"]
}

test "a ticket promises no premiere or section that's in doubt" {
  tab = open_tab("/?film=3")
  expect tab.texts(css(".ticket"))[0] == "Fri Apr 30 Porto premiere 1 section"
}

test "a ticket says when there's no premiere left" {
  expect open_tab("/?film=8").texts(css(".ticket"))[0] == "Fri Apr 30 No premiere 0 sections"
}

test "Undo goes back 100 changes, and no further" {
  set_time_limit(180s)
  tab = open_tab("/?film=2")
  choose_day(tab, "Apr 30")
  for _ in 0..50 {
    choose_day(tab, "May 1")
    choose_day(tab, "May 2")
  }

  for _ in 0..99 { tab.click("Undo") }
  expect chosen_day(tab) == ["Sat May 1"] and tab.is_enabled("Undo")
  tab.click("Undo")
  expect chosen_day(tab) == ["Fri Apr 30"] and tab.is_disabled("Undo")
}
