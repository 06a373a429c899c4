// What the page does once a save has failed, alone and beside another tab.
import test_tabs { BrowserTab, css, open_tab }
import ./staging { cards }

with test_tabs

fn screenings(tab: BrowserTab) -> List<Text> { tab.texts(css(".screening strong")) }

fn is_warned(tab: BrowserTab) -> Bool { tab.screen().contains("Your changes couldn't be saved") }

fn move_screening(tab: BrowserTab, event: Str, date: Str) {
  tab.click("Edit {event}")
  tab.type(css("input[type=date]"), date)
  tab.click("Save")
}

test "another tab's save ends undoing in a tab whose own save failed" {
  set_time_limit(120s)
  (first, second) = (open_tab("/?film=6"), open_tab("/?film=1"))
  first.set_storage_full(true)
  first.click("Remove Rough Cut Lab")
  first.set_storage_full(false)
  expect first.is_enabled("Undo") and first.is_visible("Undo that")
  move_screening(second, "Cinema release", "2026-12-01")

  expect first.is_disabled("Undo") and first.is_disabled("Redo")
  expect not first.is_visible("Undo that")
  first.press_in("Add screening", "ctrl+z")
  expect screenings(first).is_empty() and is_warned(first)
  second.reload()
  expect second.is_visible("Shown Dec 1, 2026 · Lisbon, Portugal")
  lost = "Lost, Nov 30, 2026"
  expect cards(second)[..4] == [lost, "Doesn't apply, Doesn't apply", lost, lost]
}
