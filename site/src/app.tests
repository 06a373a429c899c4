import test_tabs { css, open_blank_tab, open_tab, wait }

with test_tabs

const addresses = ["/", "/?film=2", "/?screen=sections", "/?screen=festival"]

test "every screen fits a small phone" {
  tab = open_tab("/")
  tab.resize(340, 700)
  for address in addresses {
    tab.visit(address)
    expect not tab.overflows_horizontally(css("html"))
  }
}

test "a page that's left open overnight moves on to the next day" {
  tab = open_tab("/?screen=festival")
  wait(24h)
  tab.click("Download report")
  expect tab.downloads()[0].name == "premieres-2027-03-02.csv"
  expect tab.is_visible("Apr 30, 2027 to May 8, 2027")
}

test "today is the day where the programmer is" {
  tab = open_blank_tab()
  tab.set_time_zone("Pacific/Honolulu")
  tab.visit("/?screen=festival")
  tab.click("Download report")
  expect tab.downloads()[0].name == "premieres-2027-02-28.csv"
}

test "random use never breaks the page" {
  set_time_limit(180s)
  open_tab(addresses[each(0..addresses.size)]).run_random_steps(60)
}
