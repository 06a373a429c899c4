// What the page's tests share: ways to set it up, to use it, and to read it.
import json
import test_tabs { BrowserTab, css, open_tab }
import ./rules/days { Day }
import ./rules/programme { Programme }
import ./sample

// A test's clock starts on March 1, 2027, so the sample festival opens on April 30.
pub const today: Day = 20_878
pub const opens: Day = today + 60

// Storage and files

// This isn't taken from the page, so the tests would fail if the page looked somewhere else.
pub const store_key = "programme"

// Writes to the storage as another tab would.
pub fn store_text(tab: BrowserTab, text: Str?, is_heard: Bool = true) {
  tab.store(:unsent, store_key, text, is_heard: is_heard)
}

pub fn store(tab: BrowserTab, whole: Programme, is_heard: Bool = true) {
  store_text(tab, json.encode(whole), is_heard: is_heard)
}

pub fn saved_text(tab: BrowserTab) -> Text? { tab.stored(:unsent, store_key) }

pub fn saved(tab: BrowserTab) -> Programme {
  programme.read(saved_text(tab) else "") else panic("nothing was saved")
}

// Opens the page on a changed sample, for what the sample's own films don't show.
pub fn open_changed(address: Str, change: fn(edit Programme)) -> BrowserTab {
  var whole = sample.as_of(today)
  change(edit whole)
  tab = open_tab(address)
  store(tab, whole)
  tab
}

pub fn choose_backup(tab: BrowserTab, contents: [u8]) {
  tab.add_file("backup.json", "application/json", contents)
  tab.type(css("input[type=file]"), "backup.json")
}

pub fn download_report(tab: BrowserTab) -> Text {
  tab.click("Download report")
  (tab.downloads().last() else panic("nothing was downloaded")).text()
}

// Forms

pub const reached = "Territories reached"
pub const blocked = "Blocked in, if anywhere"

pub fn type_and_enter(tab: BrowserTab, field: Str, typed: Str) {
  tab.type(field, typed)
  tab.press("enter")
}

// Checks that the open form's field for territories has just these entries.
pub fn expect_entries(tab: BrowserTab, labels: [Text]) {
  expect tab.count(css(".field [aria-label^='Remove: ']")) == labels.size
  for label in labels { expect tab.is_visible("Remove: {label}") }
}

// On a film's screen, opens a new screening's form and fills in what's given, without saving.
pub fn begin_screening(tab: BrowserTab, date: Str, city: Str = "", country: Str = "") {
  tab.click("Add screening")
  tab.type(css("input[type=date]"), date)
  enter_city(tab, city, country: country)
}

// The same for the kind of online release that has this field, which is `reached` or `blocked`.
pub fn begin_release(tab: BrowserTab, date: Str, field: Str) {
  begin_screening(tab, date)
  tab.type(
    "Where",
    if field == blocked { "Online, worldwide" } else { "Online, in some territories" },
  )
}

// For a screening's form or the festival's. A field that isn't given is left as it is.
pub fn enter_city(tab: BrowserTab, city: Str, country: Str = "") {
  if not country.is_empty() { tab.type("Country", country) }
  if not city.is_empty() { tab.type("City", city) }
}

pub fn open_festival_form() -> BrowserTab {
  tab = open_tab("/?screen=festival")
  tab.click("Edit festival")
  tab
}

// Goes to the festival's form from any screen, and saves a new host.
pub fn move_festival(tab: BrowserTab, city: Str, country: Str = "", region: Str = "") {
  tab.click("Festival")
  tab.click("Edit festival")
  enter_city(tab, city, country: country)
  if not region.is_empty() { tab.type("Region", region) }
  tab.click("Save")
}

// Saves the festival's open form with a region of its own.
pub fn save_region(tab: BrowserTab, name: Str, countries: Str) {
  tab.type("Region", "Your own")
  tab.type("Region name", name)
  tab.paste("Countries in the region", countries)
  tab.click("Save")
}

// Questions about cities' names, in a form or under Festival

pub fn name_notes(tab: BrowserTab) -> List<Text> { tab.texts(css(".city-question small")) }

pub fn answer_name(tab: BrowserTab, name: Str, button: Str) {
  tab.click(css("[aria-label='Is “{name}” Porto?'] button", text: button))
}

// A film's screen

pub fn choose_day(tab: BrowserTab, day: Str) { tab.click(css(".ticket", showing: day)) }

pub fn chosen_day(tab: BrowserTab) -> List<Text> {
  tab.texts(css(".ticket[aria-pressed=true] strong"))
}

pub fn billing(tab: BrowserTab) -> List<Text> {
  tab.texts(css(".ticket[aria-pressed=true] .billed"))
}

pub fn screenings(tab: BrowserTab) -> List<Text> { tab.texts(css(".screening strong")) }

// These three have an item for each premiere's card, in order.
pub fn standings(tab: BrowserTab) -> List<Text> { tab.texts(css(".premiere .answer")) }

pub fn latest_days(tab: BrowserTab) -> List<Text> { tab.texts(css(".premiere strong")) }

pub fn cards(tab: BrowserTab) -> List<Text> {
  (found, days) = (standings(tab), latest_days(tab))
  List.filled_by(found.size, index => "{found[index]}, {days[index]}")
}

// Leaves out the international and regional cards' items.
pub fn world_country_city(items: [Text]) -> List<Text> { items[..1] + items[items.size - 2..] }

// The first screen has these too.
pub fn to_chase(tab: BrowserTab) -> List<Text> { tab.texts(css(".concern p")) }
