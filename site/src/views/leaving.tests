// Back and Reload, while there's an entry that hasn't been saved.
import test_tabs { open_tab }
import ../staging { type_and_enter }

with test_tabs

test "Back asks before it throws away a half-filled form" {
  tab = open_tab("/?screen=sections")
  tab.set_allowed(:dialogs, false)
  tab.click("Marrow")
  tab.click("Add screening")
  tab.type("Event or platform", "Harbour Days")
  tab.back()
  expect tab.browser_messages() == ["Leave without saving?"]
  expect tab.value("Event or platform") == "Harbour Days"
}

test "leaving is questioned just while there's an entry to lose, wherever it's typed" {
  set_time_limit(120s)
  (address, button, field, entry) = each(
    ("/", "Add film", "Title", "Granite"),
    ("/?film=6", "Edit film", "Title", "Granite"),
    ("/?film=6", "Add screening", "Event or platform", "Harbour Days"),
    ("/?screen=festival", "Edit festival", "Name", "Douro Nights"),
    ("/?screen=sections", "Section name", "Section name", "Golden Barge"),
    ("/?screen=sections", "Fewest minutes", "Fewest minutes", "75"),
    ("/?screen=sections", "Earliest year", "Earliest year", "2020"),
  )
  tab = open_tab(address)
  tab.click(button)
  tab.type(field, entry)
  tab.reload()
  expect tab.browser_messages() == ["Leave site?"]

  tab.click(button)
  type_and_enter(tab, field, entry)
  tab.reload()
  expect tab.browser_messages() == ["Leave site?"]
}

test "a link saves what's being typed in a section, and asks nothing" {
  tab = open_tab("/?screen=sections")
  tab.type("Section name", "Golden Barge")
  tab.click("Festival")
  tab.back()
  expect tab.value("Section name") == "Golden Barge" and tab.browser_messages().is_empty()
}
