import test_tabs { css, open_tab }
import ../staging { choose_backup, choose_day, download_report, store_text }

with test_tabs

test "the report has each film's sections and latest days" {
  tab = open_tab("/?screen=festival")
  tab.click("Download report")
  file = tab.downloads()[0]
  text = file.text()
  lines = text.lines()
  expect file.name == "premieres-2027-03-01.csv" and lines.size == 9
  expect lines[0].ends_with(
    "Latest day for Portugal premiere,Porto premiere,Latest day for Porto premiere"
  )
  expect lines[3]
    == "A Grammar of Bees,2027-05-02,Needs review,Panorama,Real Lives,Lost,2026-10-31 at best,In doubt,Unknown,Lost,2026-10-31 at best,In doubt,Unknown,Holds,No limit"
  expect lines[6]
    == "Night Bus to Tromsø,2027-05-05,Eligible,Panorama,,Lost,2027-05-02,Lost,2027-05-02,Lost,2027-05-02,Holds,2027-06-13,Holds,2027-07-28"
}

test "a backup carries the work to another browser, once that's agreed to" {
  tab = open_tab("/?film=1")
  tab.click("Remove film")
  tab.click("Festival")
  tab.click("Download backup")
  backup = tab.downloads()[0].body

  other = open_tab("/?screen=festival", browser: "colleague")
  choose_backup(other, backup)
  other.click("Cancel")
  expect other.is_disabled("Undo")
  choose_backup(other, backup)
  other.click("Replace")
  other.click("Download backup")
  expect other.downloads()[0].body == backup

  other.click("Load sample")
  other.click("Replace")
  other.click("Films")
  expect other.count(css("tbody .title")) == 8
  other.click("Undo that")
  expect other.count(css("tbody .title")) == 7
}

test "restoring what's already here doesn't offer to undo the change before it" {
  tab = open_tab("/?film=2")
  choose_day(tab, "May 2")
  tab.click("Festival")
  tab.click("Download backup")
  choose_backup(tab, tab.downloads()[0].body)
  tab.click("Replace")
  expect tab.is_visible("Loaded “Douro Lights Film Festival”.")
  expect not tab.is_visible("Undo that")
}

test "a file that isn't a backup changes nothing" {
  tab = open_tab("/?screen=festival")
  choose_backup(tab, `{"films": []}`)
  expect tab.is_visible("That isn't a backup from this page, so nothing was changed.")
  expect tab.is_disabled("Undo")
}

test "the page says so if what was saved can't be read" {
  tab = open_tab("/")
  expect tab.count(css(".alert.danger")) == 0
  store_text(tab, "damaged")
  tab.reload()
  expect tab.has_text(css(".alert.danger"), "couldn't be read")
}

test "the report judges a date outside the festival like any other, and doesn't point it out" {
  tab = open_tab("/?film=1")
  tab.click("Edit film")
  tab.type("Proposed date", "2027-05-20")
  tab.click("Save")
  tab.click("Festival")
  report = download_report(tab)
  expect report.lines()[8..] == [
    `"The Salt Cartographer","2027-05-20","Eligible","Home Ground; Panorama","","Lost","2027-05-19","Doesn't apply","Doesn't apply","Holds","2027-06-30","Holds","2027-06-30","Holds","No limit"`,
  ]
}
