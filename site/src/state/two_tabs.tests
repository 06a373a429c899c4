// A form is left open in one tab, while another tab changes what it shows.
import json
import test_tabs { BrowserTab, css, open_tab }
import ../rules/festival { Festival }
import ../rules/film { Details }
import ../rules/fixtures { iberia, lisbon }
import ../rules/programme { Programme }
import ../rules/screening { Counting, Screening }
import ../rules/territory { City }
import ../sample
import ../staging {
  billing, cards, open_changed, opens, saved, screenings, standings, store, today,
  world_country_city,
}

with test_tabs

test "renaming a screening keeps the date that another tab has given it" {
  (first, second) = (open_tab("/?film=1"), open_tab("/?film=1"))
  first.click("Edit Harbour Days")
  second.click("Edit Harbour Days")
  second.type(css("input[type=date]"), "2027-04-01")
  second.click("Save")
  first.type("Event or platform", "Harbour Nights")
  first.click("Save")
  expect second.texts(css(".screening .description"))[1]
    == "Harbour Nights Booked for Apr 1, 2027 · Sydney, Australia"
  expect world_country_city(standings(second)) == ["Lost", "Holds", "Holds"]
}

// Returns the tab whose form is open, and the one that has removed its screening.
fn remove_under_form() -> (BrowserTab, BrowserTab) {
  (first, second) = (open_tab("/?film=2"), open_tab("/?film=2"))
  first.click("Edit Nordic Frames")
  second.click("Remove Nordic Frames")
  (first, second)
}

test "an untouched form leaves out a screening that another tab has removed" {
  (first, second) = remove_under_form()
  first.click("Save")
  expect not first.is_visible("Save")
  for tab in [first, second] {
    expect tab.count(css(".screening")) == 3
    expect billing(tab) == ["World premiere"] and cards(tab)[0] == "Holds, Jun 13, 2027"
  }
}

test "a form that was changed brings that screening back, with the change" {
  (first, second) = remove_under_form()
  first.type("Event or platform", "Nordic Nights")
  first.click("Save")
  expect second.texts(css(".screening .description"))[1]
    == "Nordic Nights Booked for May 3, 2027 · Aarhus, Denmark"
  expect billing(second) == ["Portugal premiere"]
}

test "an answer about the city's name is a change too, but trimming what a backup had isn't" {
  is_answered = each(true, false)
  first = open_changed("/?film=6", whole => {
    whole.films[5].screenings[0].event = "Lab "
    whole.films[5].screenings[0].place = :venue(:city(City { name: "Faro ", country: "Portugal" }))
  })

  second = open_tab("/?film=6")
  first.click(css("[aria-label^='Edit Lab']"))
  second.click(css("[aria-label^='Remove Lab']"))
  if is_answered {
    first.click(css(".form-dialog button", text: "No, another city"))
  }

  first.click("Save")
  expect not first.is_visible("Save")
  expect second.count(css(".screening")) == if is_answered { 1 } else { 0 }
}

test "an untouched form leaves out a film whose removal its tab hasn't heard of" {
  tab = open_tab("/?film=2")
  tab.click("Edit film")
  var whole = sample.as_of(today)
  whole.films.retain(film => film.id != 2)
  store(tab, whole, is_heard: false)
  tab.click("Save")
  expect tab.is_visible("This film isn't in the programme.")
}

// The sample, with every field changed in the festival, its first film and one of its screenings.
fn changed_throughout() -> Programme {
  var whole = sample.as_of(today)
  counting = Counting { private: true, unfinished: false, online: false }
  whole.festival = Festival {
    name: "Other",
    host: lisbon,
    opens,
    closes: opens + 1,
    counting,
    region: iberia,
  }

  edit film = whole.films[0]
  film.proposed = opens + 1
  film.details = Details { title: "Other", form: :animation }
  film.screenings[1] = Screening {
    id: 2,
    event: "Other",
    day: none,
    place: :venue(:city(City { name: "Perth", country: "Australia" })),
    is_private: true,
    is_unfinished: true,
  }

  whole
}

// Opens a form while `first` is saved, and then saves one entry over `second`.
fn save_entry_over(
  tab: BrowserTab,
  button: Str,
  entry: (Str, Str),
  first: Programme,
  second: Programme,
) -> Programme {
  store(tab, first)
  tab.click(button)
  store(tab, second)
  tab.type(entry.0, entry.1)
  tab.click("Save")
  saved(tab)
}

// With entries in two fields, every field of the form is left alone at least once.
fn expect_same_as_in_a_fresh_form(address: Str, button: Str, entries: [(Str, Str)]) {
  tab = open_tab(address)
  (earlier, later) = (sample.as_of(today), changed_throughout())
  for entry in entries {
    fresh = save_entry_over(tab, button, entry, later, later)
    expect fresh != later
    expect save_entry_over(tab, button, entry, earlier, later) == fresh
  }
}

test "an entry in the film's form does the same however long the form has been open" {
  set_time_limit(120s)
  expect_same_as_in_a_fresh_form("/?film=1", "Edit film", [
    ("Title", "New"), ("Proposed date", "2027-05-04"),
  ])
}

test "an entry in a screening's form does the same however long the form has been open" {
  set_time_limit(120s)
  button = css("[aria-label='Edit Harbour Days'], [aria-label='Edit Other']")
  expect_same_as_in_a_fresh_form("/?film=1", button, [
    ("Event or platform", "New"), ("City", "Hobart"),
  ])
}

test "an entry in the festival's form does the same however long the form has been open" {
  set_time_limit(120s)
  expect_same_as_in_a_fresh_form("/?screen=festival", "Edit festival", [
    ("Name", "New"), ("Closes", "2027-05-04"),
  ])
}

test "a form closes when another tab removes its film, and stays closed when that's undone" {
  (first, second) = (open_tab("/?film=2"), open_tab("/?film=2"))
  first.click("Edit Nordic Frames")
  first.type("Event or platform", "Nordic Nights")
  second.click("Remove film")
  expect first.is_visible("This film isn't in the programme.") and not first.is_visible("Save")
  second.click("Undo that")
  expect first.texts(css("h1")) == ["Night Bus to Tromsø"] and not first.is_visible("Save")
  expect screenings(first)
    == ["Buyers' preview", "Nordic Frames", "Tejo Open Air", "Streaming release"]
  expect first.is_disabled("Undo")
}
