// Opens the page on a changed sample, for what the sample's own films don't show.
import json
import test_tabs { BrowserTab, css, open_tab }
import ../rules/days { Day }
import ../rules/programme { Programme }
import ../sample

// A test's clock starts on March 1, 2027, so the sample festival opens on April 30.
pub const today: Day = 20_878
pub const opens: Day = today + 60

pub fn open_changed(address: Str, change: fn(edit Programme)) -> BrowserTab {
  var whole = sample.as_of(today)
  change(edit whole)
  tab = open_tab(address)
  tab.store(:unsent, "programme", json.encode(whole))
  tab
}

// On a film's screen, opens a new screening's form and gives it a date and a city in Portugal.
pub fn enter_screening(tab: BrowserTab, date: Str, city: Str) {
  tab.click("Add screening")
  tab.type(css("input[type=date]"), date)
  tab.type("Country", "Portugal")
  tab.type("City", city)
}

pub fn choose_backup(tab: BrowserTab, contents: [u8]) {
  tab.add_file("backup.json", "application/json", contents)
  tab.type(css("input[type=file]"), "backup.json")
}

// On a film's screen, these read the first card and the last two, which are the world's, the
// country's and the city's.
const nested_cards = ".premiere:is(:first-child, :nth-last-child(-n + 2))"

pub fn standings(tab: BrowserTab) -> List<Text> { tab.texts(css("{nested_cards} .answer")) }

pub fn latest_days(tab: BrowserTab) -> List<Text> { tab.texts(css("{nested_cards} strong")) }

// Each card's standing and latest day, in order.
pub fn cards(tab: BrowserTab) -> List<Text> {
  (found, days) = (tab.texts(css(".premiere .answer")), tab.texts(css(".premiere strong")))
  List.filled_by(found.size, index => "{found[index]}, {days[index]}")
}

pub fn billing(tab: BrowserTab) -> List<Text> {
  tab.texts(css(".ticket[aria-pressed=true] .billed"))
}

pub fn to_chase(tab: BrowserTab) -> List<Text> { tab.texts(css(".concern p")) }
