// Undo and Redo. failed_saves.tests has them after a save has failed.
import test_tabs { css, open_tab }
import ../staging { choose_backup, choose_day, chosen_day }

with test_tabs

test "a change can be undone and redone, and the same choice twice is one step" {
  tab = open_tab("/?film=2")
  choose_day(tab, "May 2")
  choose_day(tab, "May 2")
  tab.click("Undo")
  expect chosen_day(tab) == ["Wed May 5"] and tab.is_disabled("Undo")
  tab.click("Redo")
  expect chosen_day(tab) == ["Sun May 2"]
  tab.press("ctrl+z")
  expect chosen_day(tab) == ["Wed May 5"]
  tab.press("ctrl+shift+z")
  expect chosen_day(tab) == ["Sun May 2"]
}

test "Undo goes back 100 changes, and no further" {
  set_time_limit(180s)
  tab = open_tab("/?film=2")
  choose_day(tab, "Apr 30")
  for _ in 0..50 {
    choose_day(tab, "May 1")
    choose_day(tab, "May 2")
  }

  for _ in 0..99 { tab.click("Undo") }
  expect chosen_day(tab) == ["Sat May 1"] and tab.is_enabled("Undo")
  tab.click("Undo")
  expect chosen_day(tab) == ["Fri Apr 30"] and tab.is_disabled("Undo")
}

test "two tabs keep each other's changes, and neither can undo the other's" {
  (first, second) = (open_tab("/?film=2"), open_tab("/?film=3"))
  choose_day(first, "May 1")
  choose_day(second, "May 7")
  expect first.is_disabled("Undo")
  first.visit("/?film=3")
  expect chosen_day(first) == ["Fri May 7"]
  second.click("Undo")
  second.visit("/?film=2")
  expect chosen_day(second) == ["Sat May 1"]
}

test "a removed film comes back from its toast" {
  tab = open_tab("/?film=1")
  tab.click("Remove film")
  expect tab.count(css("tbody .title")) == 7
  tab.click("Undo that")
  expect tab.count(css("tbody .title")) == 8
}

test "a toast goes once there's a later change, which it would otherwise undo" {
  tab = open_tab("/?film=1")
  tab.click("Remove film")
  tab.click("Marrow")
  expect tab.is_visible("Undo that")
  choose_day(tab, "May 1")
  expect not tab.is_visible("Undo that")
}

test "restoring what's already here doesn't offer to undo the change before it" {
  tab = open_tab("/?film=2")
  choose_day(tab, "May 2")
  tab.click("Festival")
  tab.click("Download backup")
  choose_backup(tab, tab.downloads()[0].body)
  tab.click("Replace")
  expect tab.is_visible("Loaded “Douro Lights Film Festival”.")
  expect not tab.is_visible("Undo that")
}
