import test_tabs { css, open_tab }
import ../staging { choose_backup }

with test_tabs

test "a backup carries the work to another browser, once that's agreed to" {
  tab = open_tab("/?film=1")
  tab.click("Remove film")
  tab.click("Festival")
  tab.click("Download backup")
  backup = tab.downloads()[0].body

  other = open_tab("/?screen=festival", browser: "colleague")
  choose_backup(other, backup)
  other.click("Cancel")
  expect other.is_disabled("Undo")
  choose_backup(other, backup)
  other.click("Replace")
  other.click("Download backup")
  expect other.downloads()[0].body == backup

  other.click("Load sample")
  other.click("Replace")
  other.click("Films")
  expect other.count(css("tbody .title")) == 8
  other.click("Undo that")
  expect other.count(css("tbody .title")) == 7
}

test "a file that isn't a backup changes nothing" {
  tab = open_tab("/?screen=festival")
  choose_backup(tab, `{"films": []}`)
  expect tab.is_visible("That isn't a backup from this page, so nothing was changed.")
  expect tab.is_disabled("Undo")
}
