import test_tabs { BrowserTab, css, open_tab, role }
import ../staging { type_and_enter }

with test_tabs

fn eligible(tab: BrowserTab) -> List<Text> { tab.texts(css(".candidate.is-met a")) }

fn add_condition(tab: BrowserTab, kind: Str) {
  tab.click("Add condition")
  tab.click(role(:menuitem, kind))
}

test "each section says how many films it can take, and why it can't take the others" {
  tab = open_tab("/?screen=sections")
  expect tab.texts(css(".choice small"))
    == ["2 eligible", "1 eligible", "0 eligible, 1 to review", "1 eligible", "6 eligible"]
  tab.click(css(".choice", showing: "Panorama"))
  expect tab.texts(css(".candidate small")) == [
    "Spoiled by Director's channel (Online worldwide; Dec 31, 2026).",
    "It runs 14 min.",
    "Spoiled by French Cinema Days (Porto, Portugal; Feb 8, 2027).",
  ]
}

test "each switch changes which films are let in" {
  tab = open_tab("/?screen=sections")
  expect eligible(tab) == ["The Salt Cartographer", "Marrow"]
  tab.click("Private showings")
  expect eligible(tab) == ["Marrow"]
  tab.click("Unfinished cuts")
  expect eligible(tab).is_empty()
  tab.click(css(".choice", showing: "Short Cuts"))
  expect eligible(tab) == ["Paper Herons"]
  tab.click("Online releases")
  expect eligible(tab).is_empty()
}

test "a section is built from the menus, and saved" {
  tab = open_tab("/?screen=sections")
  tab.click("Add section")
  expect tab.is_focused("Section name")
  tab.type("Section name", "Visitors")
  tab.type("Territory", "Porto")
  expect eligible(tab).size == 6
  add_condition(tab, "Excluded form")
  add_condition(tab, "Longest running time")
  type_and_enter(tab, "Most minutes", "104")
  expect eligible(tab) == ["The Salt Cartographer", "Night Bus to Tromsø", "Low Tide Radio"]
  tab.type("Territory", "the world")
  expect eligible(tab) == ["The Salt Cartographer"]
  tab.type("Where it's made", "in Portugal")
  tab.type("Form of film", "a fiction film")
  tab.reload()
  expect tab.value("Section name") == "Visitors"
  expect eligible(tab) == ["A Grammar of Bees", "Paper Herons"]
}

test "a condition can be changed to another kind, or removed" {
  tab = open_tab("/?screen=sections")
  type_and_enter(tab, "Fewest minutes", "105")
  expect eligible(tab) == ["Marrow"]
  type_and_enter(tab, "Earliest year", "2027")
  expect eligible(tab).is_empty()
  tab.click("Remove condition 3")
  tab.click("Remove condition 1")
  expect eligible(tab) == ["Marrow", "Seven Winters"]
  tab.type("Kind of condition", "be")
  tab.type("Form of film", "an animated film")
  expect eligible(tab) == ["Paper Herons"]
  tab.type("Kind of condition", "be made")
  expect eligible(tab) == ["The Salt Cartographer", "The Last Ferryman"]
}

test "a blank name and a number that makes no sense are turned down" {
  tab = open_tab("/?screen=sections")
  tab.type("Section name", "  ")
  tab.type("Fewest minutes", "-5")
  tab.focus("Section name")
  expect tab.value("Section name") == "Main Competition" and tab.value("Fewest minutes") == "60"
  expect tab.is_disabled("Undo")
}

test "a name that's typed just before another section is opened goes to the right one" {
  tab = open_tab("/?screen=sections")
  tab.type("Section name", "Golden Barge")
  tab.click(css(".choice", showing: "Home Ground"))
  expect tab.texts(css(".choice strong"))[..2] == ["Golden Barge", "Home Ground"]
}

test "sections can be put in order and removed" {
  tab = open_tab("/?screen=sections")
  tab.drag(css(".choice", showing: "Home Ground"), css(".choice", showing: "Main Competition"))
  expect tab.texts(css(".choice strong"))[..2] == ["Home Ground", "Main Competition"]
  tab.click(css(".choice", showing: "Real Lives"))
  tab.double_click("Remove section")
  expect tab.texts(css(".choice strong"))
    == ["Home Ground", "Main Competition", "Short Cuts", "Panorama"]
}

test "a section can be kept for films from abroad" {
  tab = open_tab("/?screen=sections&section=2")
  tab.click("Remove condition 2")
  tab.type("Where it's made", "outside Portugal")
  expect tab.texts(css(".candidate.is-unmet a")) == ["The Salt Cartographer", "The Last Ferryman"]
}

test "changing a premiere's territory keeps which films it's asked of" {
  tab = open_tab("/?screen=sections&section=5")
  tab.click("Remove condition 2")
  tab.type("Where it's made", "in Portugal")
  tab.type("Territory", "the world")
  expect tab.texts(css(".candidate.is-unmet a")) == ["The Last Ferryman"]
}
