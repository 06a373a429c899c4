// The Salt Cartographer, which is film 1, is a world premiere on April 30, 2027.
import test_tabs { BrowserTab, css, in_row, open_tab }
import ./staging { enter_screening, open_changed }

with test_tabs

fn listed(tab: BrowserTab) -> List<Text> { tab.texts(css(".city-question small")) }

fn answer(tab: BrowserTab, name: Str, button: Str) {
  tab.click(in_row("Is “{name}” Porto?", button))
}

fn latest_days(tab: BrowserTab) -> List<Text> { tab.texts(css(".premiere strong")) }

test "a name that can't matter yet sends no film for review, and is answered under Festival" {
  tab = open_tab("/?film=1")
  enter_screening(tab, "2027-01-10", "Faro")
  tab.click("Private, by invitation only")
  tab.click("Save")
  enter_screening(tab, "2027-06-01", "Faro")
  tab.click("Save")
  expect tab.texts(css(".outcome .answer")) == ["Eligible"] and tab.count(css(".concern")) == 0
  expect latest_days(tab)[2] == "May 31, 2027"

  tab.click("Festival")
  expect tab.texts(css(".city-question span"))[2] == "Is “Faro” Porto?"
  expect listed(tab) == [
    "“Braga” counts as a different city from Porto.",
    "“Coimbra” counts as a different city from Porto.",
    "Unanswered, so it could be Porto.",
    "“Lisbon” counts as a different city from Porto.",
  ]
  answer(tab, "Faro", "No, another city")
  tab.back()
  expect latest_days(tab)[2] == "No limit"
}

test "an answer can be changed, withdrawn and undone, and is saved" {
  (button, standing) = each(("Yes, it's Porto", "Lost"), ("Withdraw", "In doubt"))
  tab = open_tab("/?screen=festival")
  answer(tab, "Braga", button)
  tab.click("Undo")
  expect listed(tab)[0] == "“Braga” counts as a different city from Porto."
  tab.click("Redo")
  tab.visit("/?film=7")
  expect tab.texts(css(".premiere .answer"))[2] == standing
}

test "a name that no screening has is listed until its answer is withdrawn" {
  tab = open_changed("/?screen=festival", whole => whole.films.clear())
  for name in ["Coimbra", "Lisbon", "Braga"] {
    expect tab.is_visible("Is “{name}” Porto?")
    answer(tab, name, "Withdraw")
  }

  expect tab.is_visible("No screening has another name for a city in Portugal.")
}

test "two tabs keep each other's answers" {
  (first, second) = (open_tab("/?screen=festival"), open_tab("/?screen=festival"))
  first.click("Edit festival")
  answer(second, "Braga", "Yes, it's Porto")
  first.type("Name", "Douro Nights")
  first.click("Save")
  answer(first, "Lisbon", "Withdraw")
  expect listed(second) == [
    "“Braga” counts as Porto.",
    "“Coimbra” counts as a different city from Porto.",
    "Unanswered, so it could be Porto.",
  ]
}
