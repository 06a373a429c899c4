// The Salt Cartographer, which is film 1, is a world premiere on April 30, 2027.
import test_tabs { BrowserTab, css, in_row, open_tab }
import ./staging { choose_backup, enter_screening, open_changed }

with test_tabs

// The sample, as the page backed it up before it had answers.
const old_backup: Str = embed "backup_without_answers.json"

fn listed(tab: BrowserTab) -> List<Text> { tab.texts(css(".city-question small")) }

fn answer(tab: BrowserTab, name: Str, button: Str) {
  tab.click(in_row("Is “{name}” Porto?", button))
}

fn latest_days(tab: BrowserTab) -> List<Text> { tab.texts(css(".premiere strong")) }

test "a name that can't matter yet sends no film for review, and is answered under Festival" {
  tab = open_tab("/?film=1")
  enter_screening(tab, "2027-01-10", "Faro")
  tab.click("Private, by invitation only")
  tab.click("Save")
  enter_screening(tab, "2027-06-01", "Faro")
  tab.click("Save")
  expect tab.texts(css(".outcome .answer")) == ["Eligible"] and tab.count(css(".concern")) == 0
  expect latest_days(tab)[2] == "May 31, 2027"

  tab.click("Festival")
  expect tab.texts(css(".city-question span"))[2] == "Is “Faro” Porto?"
  expect listed(tab) == [
    "“Braga” counts as a different city from Porto.",
    "“Coimbra” counts as a different city from Porto.",
    "Unanswered, so it could be Porto.",
    "“Lisbon” counts as a different city from Porto.",
  ]
  answer(tab, "Faro", "No, another city")
  tab.back()
  expect latest_days(tab)[2] == "No limit"
}

test "an answer can be changed, withdrawn and undone, and is saved" {
  (button, standing) = each(("Yes, it's Porto", "Lost"), ("Withdraw", "In doubt"))
  tab = open_tab("/?screen=festival")
  answer(tab, "Braga", button)
  tab.click("Undo")
  expect listed(tab)[0] == "“Braga” counts as a different city from Porto."
  tab.click("Redo")
  tab.visit("/?film=7")
  expect tab.texts(css(".premiere .answer"))[2] == standing
}

test "a name that no screening has is listed until its answer is withdrawn" {
  tab = open_changed("/?screen=festival", whole => whole.films.clear())
  for name in ["Coimbra", "Lisbon", "Braga"] {
    expect tab.is_visible("Is “{name}” Porto?")
    answer(tab, name, "Withdraw")
  }

  expect tab.is_visible("No screening has another name for a city in Portugal.")
}

test "two tabs keep each other's answers" {
  (first, second) = (open_tab("/?screen=festival"), open_tab("/?screen=festival"))
  first.click("Edit festival")
  answer(second, "Braga", "Yes, it's Porto")
  first.type("Name", "Douro Nights")
  first.click("Save")
  answer(first, "Lisbon", "Withdraw")
  expect listed(second) == [
    "“Braga” counts as Porto.",
    "“Coimbra” counts as a different city from Porto.",
    "Unanswered, so it could be Porto.",
  ]
}

fn report(tab: BrowserTab) -> Text {
  tab.click("Download report")
  (tab.downloads().last() else panic("nothing was downloaded")).text()
}

fn move_to(tab: BrowserTab, city: Str) {
  tab.click("Edit festival")
  tab.type("City", city)
  tab.click("Save")
}

test "an old backup has no answers, and those given last until the festival moves" {
  tab = open_tab("/?screen=festival")
  of_sample = report(tab)
  choose_backup(tab, old_backup)
  tab.click("Replace")
  tab.click("Films")
  expect tab.texts(css(".marquee dl div")) == ["Eligible 4", "To review 3", "No section 1"]
  expect tab.texts(css("tr:has(.is-review) .title"))
    == ["A Grammar of Bees", "The Last Ferryman", "Low Tide Radio"]

  tab.click("Festival")
  for name in ["Lisbon", "Braga", "Coimbra"] { answer(tab, name, "No, another city") }
  expect report(tab) == of_sample

  move_to(tab, "PORTO")
  expect listed(tab)
    == ["Braga", "Coimbra", "Lisbon"].map(it => "“{it}” counts as a different city from PORTO.")
  move_to(tab, "Oporto")
  expect listed(tab) == List.filled(4, Text("Unanswered, so it could be Oporto."))
  tab.visit("/?film=8")
  expect tab.texts(css(".premiere h3"))[2] == "Oporto premiere"
  expect tab.texts(css(".premiere .answer"))[2] == "In doubt"
}

test "work that was saved before there were answers opens with none" {
  tab = open_tab("/?screen=festival")
  tab.store(:unsent, "programme", old_backup)
  tab.reload()
  expect listed(tab) == List.filled(3, Text("Unanswered, so it could be Porto."))
}

test "a new festival keeps the answers just if it's in the same city" {
  (country, city, kept) =
    each(("Portugal", "porto", 3), ("Portugal", "Faro", 0), ("Brazil", "Porto", 0))
  tab = open_tab("/?screen=festival")
  tab.click("Start a new festival")
  for (field, entry) in [
    ("Name", "Next"),
    ("Country", country),
    ("City", city),
    ("Opens", "2028-05-01"),
    ("Closes", "2028-05-02"),
  ] {
    tab.type(field, entry)
  }

  tab.click("Save")
  tab.click("Festival")
  expect listed(tab).size == kept
}
