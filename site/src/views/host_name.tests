// A festival in a city that has its country's name.
import test_tabs { BrowserTab, css, open_tab }
import ../staging {
  begin_screening, billing, cards, download_report, move_festival, open_festival_form,
}

with test_tabs

fn premieres(tab: BrowserTab) -> List<Text> { tab.texts(css(".premiere h3")) }

test "a film that has played in Esch is billed as the city's premiere, and not as the country's" {
  set_time_limit(120s)
  tab = open_tab("/")
  move_festival(tab, "Luxembourg", country: "Luxembourg", region: "Europe")
  tab.visit("/?film=6")
  begin_screening(tab, "2026-12-10", city: "Esch", country: "Luxembourg")
  expect tab.is_visible("Is “Esch” Luxembourg (city)?")
  expect tab.is_visible("Unanswered, so it could be Luxembourg (city).")
  tab.click("Yes, it's Luxembourg (city)")
  expect tab.is_visible("“Esch” counts as Luxembourg (city).")
  tab.click("No, another city")
  expect tab.is_visible("“Esch” counts as a different city from Luxembourg (city).")
  tab.click("Save")

  expect billing(tab) == ["Luxembourg (city) premiere"]
  expect premieres(tab)[3..] == ["Luxembourg premiere", "Luxembourg (city) premiere"]
  expect cards(tab)[3..] == ["Lost, Dec 9, 2026", "Holds, No limit"]
  expect tab.texts(css(".lane .name"))[3..] == ["Luxembourg", "Luxembourg (city)"]
  tab.click("Films")
  expect tab.has_text(css("tr", showing: "Marrow"), "Luxembourg (city) premiere")
  expect tab.has_text(css("tr", showing: "Seven Winters"), "Luxembourg premiere")

  tab.click("Sections")
  expect tab.texts(css("[aria-label=Territory] option"))[3..] == ["Luxembourg", "Luxembourg (city)"]
  tab.click("Festival")
  report = download_report(tab)
  headings = report.lines()[0].split(',').list()
  expect headings.size == 15 and Set.of(headings).size == 15
}

test "the city is marked just where its name compares as its country's" {
  set_time_limit(120s)
  tab = open_tab("/")
  move_festival(tab, "SINGAPORE", country: "Singapore", region: "Asia")
  tab.visit("/?film=6")
  expect premieres(tab)[3..] == ["Singapore premiere", "SINGAPORE (city) premiere"]
  move_festival(tab, "Mexico City", country: "Mexico", region: "North America")
  tab.visit("/?film=6")
  expect premieres(tab)[3..] == ["Mexico premiere", "Mexico City premiere"]
}

test "the festival's form foretells the question as it will be asked" {
  tab = open_festival_form()
  tab.type("City", "Portugal")
  expect tab.is_visible("The page will ask whether “Porto” is Portugal (city).")
}

test "a screening in the host city asks nothing, and counts in both rows that have its name" {
  set_time_limit(120s)
  tab = open_tab("/")
  move_festival(tab, "Luxembourg", country: "Luxembourg", region: "Europe")
  tab.visit("/?film=6")
  begin_screening(tab, "2027-04-10", city: "Luxembourg", country: "Luxembourg")
  expect tab.count(css(".city-question")) == 0
  tab.click("Save")
  expect tab.texts(css(".effects"))[1]
    == "Spoils World, International, Europe, Luxembourg, Luxembourg (city)"
  expect tab.texts(css(".territory"))[2..4] == ["Luxembourg 2", "Luxembourg 2"]
  expect tab.texts(css("[aria-level='4'] .territory")) == ["Luxembourg 2"]
}
