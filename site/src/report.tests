import test_tabs { open_tab }
import ./staging { download_report }

with test_tabs

test "the report has each film's sections and latest days" {
  tab = open_tab("/?screen=festival")
  tab.click("Download report")
  file = tab.downloads()[0]
  text = file.text()
  lines = text.lines()
  expect file.name == "premieres-2027-03-01.csv" and lines.size == 9
  expect lines[0].ends_with(
    "Latest day for Portugal premiere,Porto premiere,Latest day for Porto premiere"
  )
  expect lines[3]
    == "A Grammar of Bees,2027-05-02,Needs review,Panorama,Real Lives,Lost,2026-10-31 at best,In doubt,Unknown,Lost,2026-10-31 at best,In doubt,Unknown,Holds,No limit"
  expect lines[6]
    == "Night Bus to Tromsø,2027-05-05,Eligible,Panorama,,Lost,2027-05-02,Lost,2027-05-02,Lost,2027-05-02,Holds,2027-06-13,Holds,2027-07-28"
}

test "the report has both premieres between the world's and the country's" {
  tab = open_tab("/?screen=festival")

  // The CSV writer quotes all of a row that has a semicolon.
  report = download_report(tab).replace(`"`, "")
  expect report.lines().map(line => line.split(',').list()[7..11].join(", ")) == [
    "International premiere, Latest day for International premiere, Europe premiere, Latest day for Europe premiere",
    "Doesn't apply, Doesn't apply, Holds, 2027-06-30",
    "Lost, 2026-12-30, Lost, 2026-12-30",
    "In doubt, Unknown, Lost, 2026-10-31 at best",
    "Lost, 2027-02-07, Lost, 2026-09-01",
    "Doesn't apply, Doesn't apply, Lost, 2026-11-25",
    "Lost, 2027-05-02, Lost, 2027-05-02",
    "Holds, No limit, Holds, No limit",
    "Lost, 2027-01-29, Lost, 2026-10-21",
  ]
}

test "the report judges a date outside the festival like any other, and doesn't point it out" {
  tab = open_tab("/?film=1")
  tab.click("Edit film")
  tab.type("Proposed date", "2027-05-20")
  tab.click("Save")
  tab.click("Festival")
  report = download_report(tab)
  expect report.lines()[8..] == [
    `"The Salt Cartographer","2027-05-20","Eligible","Home Ground; Panorama","","Lost","2027-05-19","Doesn't apply","Doesn't apply","Holds","2027-06-30","Holds","2027-06-30","Holds","No limit"`,
  ]
}
