// Back and Reload, while there's an entry that hasn't been saved.
import test_tabs { open_tab }

with test_tabs

test "Back asks before it throws away a half-filled form" {
  tab = open_tab("/?screen=sections")
  tab.set_allowed(:dialogs, false)
  tab.click("Marrow")
  tab.click("Add screening")
  tab.type("Event or platform", "Harbour Days")
  tab.back()
  expect tab.browser_messages() == ["Leave without saving?"]
  expect tab.value("Event or platform") == "Harbour Days"
}
