import test_tabs { BrowserTab, css, open_tab }
import ../staging {
  cards, choose_backup, enter_city, open_festival_form, save_region, to_chase, type_and_enter,
}

with test_tabs

const countries_field = "Countries in the region"

fn refusal(tab: BrowserTab) -> List<Text> {
  tab.click("Save")
  tab.texts(css(".form-dialog [role=alert]"))
}

test "a move out of the region is refused until another is chosen" {
  tab = open_festival_form()
  enter_city(tab, "Toronto", country: "Canada")
  expect refusal(tab) == ["Europe has to include Canada, where the festival is."]
  tab.type("Region", "North America")
  expect tab.value("Region name") == "North America"
  for country in ["Mexico", "Cuba", "Greenland"] { expect tab.is_visible("Remove: {country}") }
  expect refusal(tab).is_empty()
  expect tab.texts(css(".facts dd"))[..2] == ["Toronto, Canada", "North America, 41 countries"]
}

test "a region needs the host's country, and choosing a continent again puts it back" {
  tab = open_festival_form()
  tab.click("Remove: Portugal")
  expect refusal(tab) == ["Europe has to include Portugal, where the festival is."]
  tab.type("Region", "Europe")
  expect refusal(tab).is_empty() and tab.is_disabled("Undo")
}

test "a region needs a name of its own, and countries that are in the list" {
  tab = open_festival_form()
  tab.type("Region name", " ")
  expect refusal(tab) == ["Give the region a name."]
  for name in ["World", "international", "Portugal", "PORTO"] {
    tab.type("Region name", name)
    expect refusal(tab)
      == ["Another premiere is called “{name}”, so the region needs a different name."]
  }

  tab.type("Region name", "Europe")
  tab.type(countries_field, "Maghreb")
  expect refusal(tab) == ["“Maghreb” isn't in the list. Correct it, or remove it."]
}

test "a region of one's own can be entered, removed and undone" {
  tab = open_festival_form()
  if each(true, false) { tab.type("Region", "Your own") } else { tab.click("Clear the countries") }
  tab.type("Region name", " Iberia ")
  tab.paste(countries_field, "Portugal, Spain,")
  tab.click("Save")
  expect tab.is_visible("Iberia, 2 countries")
  tab.click("Edit festival")
  tab.type("Region", "None")
  tab.click("Save")
  expect tab.texts(css(".facts dt")) == ["Where", "When", "For billing"]
  tab.click("Undo")
  expect tab.is_visible("Iberia, 2 countries")
}

test "a new festival's form starts with no region" {
  tab = open_tab("/?screen=festival")
  tab.click("Start a new festival")
  expect tab.value("Region") == "" and not tab.is_visible("Region name")
}

test "two tabs can't part the host from its region, but can change one each" {
  (first, second) = (open_festival_form(), open_festival_form())
  first.type("Region name", "Old World")
  is_moved_out = each(true, false)
  if is_moved_out {
    enter_city(second, "Toronto", country: "Canada")
    second.type("Region", "North America")
  } else {
    second.type("City", "Lisbon")
  }

  second.click("Save")
  if is_moved_out {
    expect refusal(first) == [
      "Another tab has changed the festival. Old World has to include Canada, where the festival is. Cancel, and open this form again.",
    ]
    expect second.texts(css(".facts dd"))[..2] == ["Toronto, Canada", "North America, 41 countries"]
  } else {
    expect refusal(first).is_empty()
    expect second.texts(css(".facts dd"))[..2] == ["Lisbon, Portugal", "Old World, 52 countries"]
  }
}

const panorama_needs_it = "A regional premiere is asked for by Panorama. Choose a region, or first change that under Sections."

fn ask_panorama_for_europe() -> BrowserTab {
  tab = open_tab("/?screen=sections&section=5")
  tab.type("Territory", "Europe")
  tab
}

test "putting a country back doesn't count as changing the region, so another tab's change stays" {
  (first, second) = (open_festival_form(), open_festival_form())
  first.click("Remove: Russia")
  first.paste(countries_field, "Russia,")
  second.type("Region name", "European")
  second.click("Save")
  expect refusal(first).is_empty()
  expect first.texts(css(".facts dd"))[1].starts_with("European, ")
}

test "a festival can't do without a region that a section asks for, and nor can its backup" {
  tab = ask_panorama_for_europe()
  expect tab.texts(css(".candidate.is-met a")) == ["The Salt Cartographer", "Marrow"]
  tab.click("Festival")
  tab.click("Edit festival")
  tab.type("Region", "None")
  expect refusal(tab) == [panorama_needs_it]
  tab.click("Cancel")

  tab.click("Download backup")
  backup = tab.downloads()[0].text()

  // A field with another name is skipped.
  damaged = backup.replace(`"region":`, `"skipped":`)
  expect damaged != backup
  choose_backup(tab, damaged)
  expect tab.is_visible("That isn't a backup from this page, so nothing was changed.")
  expect tab.is_visible("Europe, 52 countries")
}

test "nor can a new festival, which keeps the sections" {
  tab = ask_panorama_for_europe()
  tab.click("Festival")
  tab.click("Start a new festival")
  enter_city(tab, "Toronto", country: "Canada")
  for (field, entry) in [("Name", "Next"), ("Opens", "2028-05-01"), ("Closes", "2028-05-02")] {
    tab.type(field, entry)
  }

  expect refusal(tab) == [panorama_needs_it]
  tab.type("Region", "North America")
  expect refusal(tab).is_empty()
  tab.click("Festival")
  expect tab.is_visible("North America, 41 countries")
}

test "a region isn't removed if another tab's section has asked for it meanwhile" {
  tab = open_festival_form()
  tab.type("Region", "None")
  other = ask_panorama_for_europe()
  expect refusal(tab) == [panorama_needs_it] and other.value("Territory") == "region"
}

test "on a phone, a refusal is in sight although the form is longer than the screen" {
  tab = open_festival_form()
  tab.resize(390, 700)
  type_and_enter(tab, "Name", "")
  problem = tab.bounding_box(css(".form-dialog [role=alert]"))
  expect problem.y >= 0.0 and problem.y + problem.height <= 700.0
  expect not tab.overflows_horizontally(css(".form-dialog"))
}

fn expect_braga_spoils(tab: BrowserTab, premiere: Str, latest_in_region: Str) {
  tab.visit("/?film=7")
  expect tab.texts(css(".premiere h3"))[2] == "Iberia premiere"
  expect cards(tab)[2] == "Lost, {latest_in_region}"
  expect to_chase(tab) == [
    "Irish Film Week (Braga, Portugal; Apr 18, 2027) would spoil the {premiere} premiere. Ask to move it past May 8, 2027.",
  ]
}

test "a change of region works the premieres out again, and is saved, backed up and undone" {
  set_time_limit(120s)
  tab = open_festival_form()
  save_region(tab, "Iberia", "Portugal, Spain,")
  tab.click("Films")
  expect tab.texts(css(".billing"))[5] == "Iberia premiere"
    and tab.texts(css(".latest"))[5] == "Jun 13, 2027"
  expect_braga_spoils(tab, "Iberia", "Apr 17, 2027")

  tab.click("Festival")
  tab.click("Edit festival")
  type_and_enter(tab, "Countries in the region", "Andorra")
  tab.click("Save")
  tab.click("Undo")
  expect tab.is_visible("Iberia, 2 countries")
  tab.click("Redo")
  tab.click("Download backup")
  other = open_tab("/?screen=festival", browser: "colleague")
  choose_backup(other, tab.downloads()[0].body)
  other.click("Replace")
  tab.reload()
  expect_braga_spoils(tab, "Portugal", "Jan 29, 2027")
  expect_braga_spoils(other, "Portugal", "Jan 29, 2027")
}
