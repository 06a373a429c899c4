// Work that earlier versions of the page saved, all of which must still open. The files were
// written by those versions, oldest first, so never edit them or write them again.
import json
import test_tabs { css, open_tab }
import ../report
import ../rules/continents
import ../rules/festival { Festival }
import ../rules/programme
import ../rules/region { Region }
import ../rules/screening { Place }
import ../rules/territory { City }
import ../staging {
  answer_name, choose_backup, download_report, expect_entries, name_notes, open_changed, store_text,
}

with test_tabs

// The sample, from before cities' names had answers.
const before_answers: Str = embed "1_before_answers.json"

// The sample, from before a festival had a region.
const before_regions: Str = embed "2_before_regions.json"

// From before a release could name a region. It's the sample, with Paper Herons blocked in each
// country of Europe, and Marrow released in Spain and Lisbon.
const before_named_regions: Str = embed "3_before_named_regions.json"
const before_named_regions_report: [u8] = embed "3_before_named_regions.csv"

// From when the order of a region's countries mattered, so that a release could name one twice.
// Russia is last in the festival's Europe, Paper Herons is blocked in both orders, and two other
// releases name a region.
const ordered_regions: Str = embed "4_ordered_regions.json"
const ordered_regions_report: [u8] = embed "4_ordered_regions.csv"

// A region could once be called "Luxembourg (city)" in that city too. The last test builds such
// work, so it has no file.

test "an old backup has no answers, and has the sample's report once they're given" {
  tab = open_changed("/?screen=festival", whole => whole.festival.region = none)
  of_sample = download_report(tab)
  choose_backup(tab, before_answers)
  tab.click("Replace")
  tab.click("Films")
  expect tab.texts(css(".marquee dl div")) == ["Eligible 4", "To review 3", "No section 1"]
  expect tab.texts(css("tr:has(.is-review) .title"))
    == ["A Grammar of Bees", "The Last Ferryman", "Low Tide Radio"]

  tab.click("Festival")
  for name in ["Lisbon", "Braga", "Coimbra"] { answer_name(tab, name, "No, another city") }
  expect download_report(tab) == of_sample
}

test "work that was saved before there were answers opens with none" {
  tab = open_tab("/?screen=festival")
  store_text(tab, before_answers)
  tab.reload()
  expect name_notes(tab) == List.filled(3, Text("Unanswered, so it could be Porto."))
}

test "an old backup has no regional premiere anywhere, but has the international one" {
  set_time_limit(120s)
  (tab, watching) = (open_tab("/?screen=sections&section=5"), open_tab("/?film=6"))
  outcomes = css(".section-names, tbody .answer")
  tab.click("Films")
  of_sample = tab.texts(outcomes)

  // The other tab is showing a condition that goes with the region.
  tab.back()
  tab.type("Territory", "Europe")
  expect watching.has_text(css(".verdicts"), "Europe premiere")
  tab.click("Festival")
  choose_backup(tab, before_regions)
  tab.click("Replace")
  expect watching.texts(css(".premiere h3, .lane .name")) == [
    "World premiere", "International premiere", "Portugal premiere", "Porto premiere",
    "World", "International", "Portugal", "Porto",
  ]
  expect watching.count(css(".verdict li")) == 12 and not watching.has_text(css("main"), "Europe")

  expect tab.texts(css(".facts dt")) == ["Where", "When", "For billing"]
  report = download_report(tab)
  expect report.lines().all(line => line.split(',').list().size == 13)
  tab.click("Sections")
  expect tab.texts(css("[aria-label=Territory] option"))
    == ["the world", "international audiences", "Portugal", "Porto"]
  tab.click("Films")
  expect tab.texts(css(".billing"))[6] == "International premiere"
    and tab.texts(outcomes) == of_sample
}

test "work that was saved before there were regions opens with none" {
  tab = open_tab("/?screen=festival")
  store_text(tab, before_regions)
  tab.reload()
  expect tab.texts(css(".facts dt")) == ["Where", "When", "For billing"]
    and tab.count(css(".alert")) == 0
}

test "work that was saved country by country has the same report, and is saved as it was" {
  whole = programme.read(before_named_regions) else panic("the backup wasn't read")
  expect report.as_csv(whole).bytes == before_named_regions_report
  expect json.encode(whole) == before_named_regions
}

test "naming the region in place of its countries changes nothing in the report" {
  var whole = programme.read(before_named_regions) else panic("the backup wasn't read")
  whole.films[3].screenings[1].place = :online_except([:region(continents.europe)])
  expect report.as_csv(whole).bytes == before_named_regions_report
}

test "work that was saved with its regions in any order has the same report, and is saved as it was" {
  whole = programme.read(ordered_regions) else panic("the backup wasn't read")
  expect report.as_csv(whole).bytes == ordered_regions_report
  expect json.encode(whole) == ordered_regions
}

test "a region that older work names twice, in two orders, is one entry" {
  set_time_limit(120s)
  europe = continents.europe
  reversed = Region { ..europe, countries: Set.of(europe.countries.keys().reversed()) }
  (place, described) = each(
    (Place.online_except([:region(europe), :region(reversed)]), "worldwide except"),
    (Place.online_in([:region(reversed), :region(europe)]), "in"),
  )
  tab = open_changed("/?film=4", whole => whole.films[3].screenings[1].place = copy place)
  expect tab.is_visible("Shown Dec 31, 2026 · Online {described} Europe")
  tab.click("Edit Director's channel")
  expect_entries(tab, ["Europe"])
  tab.click("Save")
  expect tab.is_disabled("Undo")
}

test "an earlier region that older work names twice has one note" {
  twice = Place.online_except([:region(continents.europe), :region(continents.europe)])
  tab = open_changed("/?film=4", whole => {
    whole.films[3].screenings[1].place = copy twice
    whole.festival.region = Region { name: "Europe", countries: Set.of(["Portugal"]) }
  })

  expect tab.count(css(".earlier-region")) == 1
}

test "a region can't be given the city's new name, though older work that has it still opens" {
  tab = open_changed("/?screen=festival", whole => {
    whole.festival = Festival {
      ..whole.festival,
      host: City { name: "Luxembourg", country: "Luxembourg" },
      region: Region { name: "Luxembourg (city)", countries: Set.of(["Luxembourg"]) },
    }
  })

  expect tab.is_visible("Luxembourg (city), 1 country")
  tab.click("Edit festival")
  tab.click("Save")
  expect tab.is_visible(
    "Another premiere is called “Luxembourg (city)”, so the region needs a different name."
  )
  tab.type("Region name", "Grand Duchy")
  tab.click("Save")
  expect tab.is_visible("Grand Duchy, 1 country")
}
