import json
import ./rules/continents

// These two were written by the page before a release could name a region. They're of the sample,
// with Paper Herons blocked in each country of Europe, and Marrow released in Spain and Lisbon.
const old_backup: Str = embed "backup_by_country.json"
const old_report: [u8] = embed "report_by_country.csv"

test "work that was saved country by country has the same report, and is saved as it was" {
  whole = programme.read(old_backup) else panic("the backup wasn't read")
  expect as_csv(whole).bytes == old_report
  expect json.encode(whole) == old_backup
}

test "naming the region in place of its countries changes nothing in the report" {
  var whole = programme.read(old_backup) else panic("the backup wasn't read")
  whole.films[3].screenings[1].place = :online_except([:region(continents.europe)])
  expect as_csv(whole).bytes == old_report
}

// These two were written while the order of a region's countries mattered. Russia is last in the
// festival's Europe, Paper Herons is blocked in both orders, and two other releases name a region.
const backup_with_regions: Str = embed "backup_with_regions.json"
const report_with_regions: [u8] = embed "report_with_regions.csv"

test "work that was saved with its regions in any order has the same report, and is saved as it was" {
  whole = programme.read(backup_with_regions) else panic("the backup wasn't read")
  expect as_csv(whole).bytes == report_with_regions
  expect json.encode(whole) == backup_with_regions
}
