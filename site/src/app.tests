import test_tabs { css, open_blank_tab, open_tab, wait }
import ./rules/days
import ./staging {
  begin_screening, billing, choose_day, chosen_day, latest_days, opens, standings, to_chase,
}

with test_tabs

const addresses = ["/", "/?film=2", "/?screen=sections", "/?screen=festival"]

test "every screen fits a small phone" {
  tab = open_tab("/")
  tab.resize(340, 700)
  for address in addresses {
    tab.visit(address)
    expect not tab.overflows_horizontally(css("html"))
  }
}

test "a page that's left open overnight moves on to the next day" {
  tab = open_tab("/?screen=festival")
  wait(24h)
  tab.click("Download report")
  expect tab.downloads()[0].name == "premieres-2027-03-02.csv"
  expect tab.is_visible("Apr 30, 2027 to May 8, 2027")
}

test "today is the day where the programmer is" {
  tab = open_blank_tab()
  tab.set_time_zone("Pacific/Honolulu")
  tab.visit("/?screen=festival")
  tab.click("Download report")
  expect tab.downloads()[0].name == "premieres-2027-02-28.csv"
}

test "random use never breaks the page" {
  set_time_limit(180s)
  open_tab(addresses[each(0..addresses.size)]).run_random_steps(60)
}

test "README.md's example runs as it's shown, on any date" {
  set_time_limit(120s)

  // These are March 1, 2027, a day whose festival spans the new year, and a leap day.
  days_later = each(0, 243, 365)
  tab = open_blank_tab()
  wait(24h * days_later)
  tab.visit("/?screen=sections")
  expect tab.value("Section name") == "Main Competition" and tab.value("Territory") == "world"
  tab.click("Add section")
  tab.type("Section name", "Discoveries")
  expect tab.value("Territory") == "country"
  tab.type("Territory", "Europe")

  tab.click("Films")
  tab.click(css("tbody a", text: "Night Bus to Tromsø"))
  tickets = tab.texts(css(".ticket strong"))
  expect chosen_day(tab) == [tickets[5]] and billing(tab) == ["Portugal premiere"]
  expect tab.texts(css(".outcome")) == ["Eligible It can play in Panorama."]
  third_day = days.date(opens + days_later + 2)
  expect standings(tab)[0] == "Lost"
  expect latest_days(tab)[0].ends_with(" {third_day.day}, {third_day.year}")

  choose_day(tab, tickets[2])
  eligible = "Eligible It can play in Main Competition, Panorama, and Discoveries."
  expect billing(tab) == ["World premiere"] and tab.texts(css(".outcome")) == [eligible]

  begin_screening(tab, "", country: "Spain")
  tab.click("Save")
  expect tab.texts(css(".outcome .answer")) == ["Needs review"]
  expect to_chase(tab)
    == ["Screening (Spain, city unknown; undated) may spoil the World premiere. Find its date."]
  tab.click("Undo")
  expect tab.texts(css(".outcome")) == [eligible]
}
