// The Salt Cartographer, which is film 1, is a world premiere on April 30, 2027.
import test_tabs { BrowserTab, css, open_tab }
import ../rules/answers
import ../rules/fixtures { faro, lisbon, oporto }
import ../staging {
  answer_name, begin_screening, latest_days, move_festival, name_notes, open_changed, standings,
}

with test_tabs

// The last card is the host city's.
fn in_town(tab: BrowserTab) -> Text? { standings(tab).last() }

test "a name that can't matter yet sends no film for review, and is answered under Festival" {
  tab = open_tab("/?film=1")
  begin_screening(tab, "2027-01-10", city: "Faro", country: "Portugal")
  tab.click("Private, by invitation only")
  tab.click("Save")
  begin_screening(tab, "2027-06-01", city: "Faro", country: "Portugal")
  tab.click("Save")
  expect tab.texts(css(".outcome .answer")) == ["Eligible"] and tab.count(css(".concern")) == 0
  expect latest_days(tab).last() == "May 31, 2027"

  tab.click("Festival")
  expect tab.texts(css(".city-question span"))[2] == "Is “Faro” Porto?"
  expect name_notes(tab) == [
    "“Braga” counts as a different city from Porto.",
    "“Coimbra” counts as a different city from Porto.",
    "Unanswered, so it could be Porto.",
    "“Lisbon” counts as a different city from Porto.",
  ]
  answer_name(tab, "Faro", "No, another city")
  tab.back()
  expect latest_days(tab).last() == "No limit"
}

test "an answer can be changed, withdrawn and undone, and is saved" {
  (button, standing) = each(("Yes, it's Porto", "Lost"), ("Withdraw", "In doubt"))
  tab = open_tab("/?screen=festival")
  answer_name(tab, "Braga", button)
  tab.click("Undo")
  expect name_notes(tab)[0] == "“Braga” counts as a different city from Porto."
  tab.click("Redo")
  tab.visit("/?film=7")
  expect in_town(tab) == standing
}

test "a name that no screening has is listed until its answer is withdrawn" {
  tab = open_changed("/?screen=festival", whole => whole.films.clear())
  for name in ["Coimbra", "Lisbon", "Braga"] {
    expect tab.is_visible("Is “{name}” Porto?")
    answer_name(tab, name, "Withdraw")
  }

  expect tab.is_visible("No screening has another name for a city in Portugal.")
}

test "two tabs keep each other's answers" {
  (first, second) = (open_tab("/?screen=festival"), open_tab("/?screen=festival"))
  first.click("Edit festival")
  answer_name(second, "Braga", "Yes, it's Porto")
  first.type("Name", "Douro Nights")
  first.click("Save")
  answer_name(first, "Lisbon", "Withdraw")
  expect name_notes(second) == [
    "“Braga” counts as Porto.",
    "“Coimbra” counts as a different city from Porto.",
    "Unanswered, so it could be Porto.",
  ]
}

test "the answers last until the festival moves" {
  tab = open_changed("/?screen=festival", whole => whole.festival.answers = answers.none_given)
  for name in ["Lisbon", "Braga", "Coimbra"] { answer_name(tab, name, "No, another city") }
  move_festival(tab, "PORTO")
  expect name_notes(tab)
    == ["Braga", "Coimbra", "Lisbon"].map(it => "“{it}” counts as a different city from PORTO.")
  move_festival(tab, "Oporto")
  expect name_notes(tab) == List.filled(4, Text("Unanswered, so it could be Oporto."))
  tab.visit("/?film=8")
  expect tab.texts(css(".premiere:last-child h3")) == ["Oporto premiere"]
  expect in_town(tab) == "In doubt"
}

test "a new festival keeps the answers just if it's in the same city" {
  (country, city, kept) =
    each(("Portugal", "porto", 3), ("Portugal", "Faro", 0), ("Brazil", "Porto", 0))
  tab = open_tab("/?screen=festival")
  tab.click("Start a new festival")
  for (field, entry) in [
    ("Name", "Next"),
    ("Country", country),
    ("City", city),
    ("Opens", "2028-05-01"),
    ("Closes", "2028-05-02"),
  ] {
    tab.type(field, entry)
  }

  tab.click("Save")
  tab.click("Festival")
  expect name_notes(tab).size == kept
}

test "a screening's form takes an answer, which is saved and undone with the screening" {
  (button, note, standing) = each(
    ("Yes, it's Porto", "“Oporto” counts as Porto.", "Lost"),
    ("No, another city", "“Oporto” counts as a different city from Porto.", "Holds"),
  )
  tab = open_tab("/?film=1")
  begin_screening(tab, "2027-01-10", city: "Oporto", country: "Portugal")
  expect name_notes(tab) == ["Unanswered, so it could be Porto."]
  expect not tab.has_text(css(".form-dialog"), "different city")
  tab.click(button)
  expect name_notes(tab) == [note]
  tab.click("Save")
  expect in_town(tab) == standing

  tab.click("Edit Screening")
  expect name_notes(tab).is_empty() and tab.is_visible(note)
  tab.click("Cancel")
  tab.click("Undo")
  expect tab.is_disabled("Undo")
  tab.click("Festival")
  expect name_notes(tab).size == 3
}

test "an answer in a form is dropped if it's withdrawn, its city is retyped or the form is left" {
  tab = open_tab("/?film=1")
  begin_screening(tab, "2027-01-10", city: "Oporto", country: "Portugal")
  tab.click("No, another city")
  match each(0..3) {
    0 => tab.click("Withdraw")
    1 => tab.type("City", "Faro")
    else => {
      tab.press("escape")
      begin_screening(tab, "2027-01-10", city: "Oporto", country: "Portugal")
    }
  }

  tab.click("Save")
  expect in_town(tab) == "In doubt"
  tab.click("Festival")
  expect name_notes(tab).size == 4 and name_notes(tab).has("Unanswered, so it could be Porto.")
}

test "a form's answer doesn't outlast another tab's answer, or its moving the festival" {
  (first, second) = (open_tab("/?film=1"), open_tab("/?film=2"))
  begin_screening(first, "2027-01-10", city: "Oporto", country: "Portugal")
  first.click("No, another city")
  is_moved = each(false, true)
  if is_moved {
    move_festival(second, "Gaia")
  } else {
    begin_screening(second, "2027-01-10", city: "OPORTO", country: "Portugal")
    second.click("Yes, it's Porto")
    second.click("Save")
  }

  first.click("Save")
  expect in_town(first) == if is_moved { "In doubt" } else { "Lost" }
}

test "a release's form asks about each city that it reached" {
  tab = open_changed("/?film=6", whole => whole.films[5].screenings[0].place =
    :online_in([:city(faro), :city(lisbon), :city(oporto)]))
  tab.click("Edit Rough Cut Lab")
  expect tab.texts(css(".city-question span")) == ["Is “Faro” Porto?", "Is “Oporto” Porto?"]
  for name in ["Faro", "Oporto"] { answer_name(tab, name, "No, another city") }
  tab.click("Save")
  expect in_town(tab) == "Holds"
}

test "the tree has a name apart from the host city, unless it's answered as that city" {
  tab = open_tab("/?film=1")
  begin_screening(tab, "2027-01-10", city: "Oporto", country: "Portugal")
  tab.click("Save")
  expect tab.texts(css(".territory"))[2..6]
    == ["Portugal Made here 1 4", "Porto 1?", "Oporto 1", "Lisbon 4"]
  tab.click("Yes, it's Porto")
  expect tab.texts(css(".territory"))[2..5] == ["Portugal Made here 1 4", "Porto 1", "Lisbon 4"]
}

test "the answers fit a small phone, however long the host's name is" {
  tab = open_tab("/?screen=festival")
  move_festival(tab, "Llanfairpwllgwyngyllgogerychwyrndrobwllllantysiliogogogoch")
  tab.resize(340, 700)
  expect not tab.overflows_horizontally(css("html"))
  tab.visit("/")
  expect not tab.overflows_horizontally(css(".concerns"))
}

test "on a phone, each question has the full width, above its buttons" {
  tab = open_tab("/?screen=festival")
  tab.resize(390, 800)
  rows = tab.bounding_boxes(css(".city-question"))
  questions = tab.bounding_boxes(css(".city-question > :first-child"))
  buttons = tab.bounding_boxes(css(".city-question > .row"))
  expect rows.size == 3
  for index, question in questions {
    expect question.width == rows[index].width and question.width > 340.0
    expect question.y + question.height <= buttons[index].y
  }
}
