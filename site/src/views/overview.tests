// A test's clock starts on March 1, 2027, so the sample festival runs from April 30 to May 8.
import random
import test_tabs { css, open_tab, wait }
import ../rules/days { Day }
import ../rules/film { Film }
import ../rules/fixtures { porto, shown_in }
import ../staging { download_report, open_changed, opens, store, today }

with test_tabs

test "each film is listed with its premiere, that premiere's latest day and its sections" {
  tab = open_tab("/")
  expect tab.texts(css("tbody .title")) == [
    "The Salt Cartographer",
    "Paper Herons",
    "A Grammar of Bees",
    "Seven Winters",
    "The Last Ferryman",
    "Night Bus to Tromsø",
    "Marrow",
    "Low Tide Radio",
  ]
  expect tab.texts(css(".proposed")) == [
    "Apr 30, 2027", "May 1, 2027", "May 2, 2027", "May 3, 2027", "May 4, 2027", "May 5, 2027",
    "May 6, 2027", "May 8, 2027",
  ]
  expect tab.texts(css(".billing")) == [
    "World premiere",
    "Not a premiere",
    "Porto premiere International premiere in doubt",
    "Not a premiere",
    "Porto premiere",
    "Portugal premiere",
    "International premiere",
    "Porto premiere",
  ]
  expect tab.texts(css(".latest"))
    == ["May 19, 2027", "—", "No limit", "—", "May 6, 2027", "Jun 13, 2027", "No limit", "No limit"]
  expect tab.texts(css(".section-names")) == [
    "Main Competition Home Ground Panorama",
    "Short Cuts",
    "Panorama Real Lives, if cleared",
    "None",
    "Panorama",
    "Panorama",
    "Main Competition Panorama",
    "Panorama",
  ]
  expect tab.texts(css("tbody .answer")) == [
    "Eligible", "Eligible", "Needs review", "No section", "Eligible", "Eligible", "Eligible",
    "Eligible",
  ]
  expect tab.texts(css(".marquee dl div")) == ["Eligible 6", "To review 1", "No section 1"]
}

test "a film whose every premiere is in doubt is neither promised nor ruled out, on any screen" {
  tab = open_changed("/", whole => {
    whole.films.truncate(1)
    whole.films[0].screenings[1].day = none
    whole.films[0].screenings[1].place = :venue(:world)
  })

  expect tab.texts(css(".billing")) == ["World premiere in doubt"]
  expect tab.texts(css(".latest")) == ["—"]
  expect tab.texts(css(".section-names .badge"))
    == ["Main Competition, if cleared", "Home Ground, if cleared", "Panorama, if cleared"]

  tab.visit("/?film=1")
  expect tab.texts(css(".ticket"))[0] == "Fri Apr 30 In doubt 0 sections"

  tab.click("Festival")
  report = download_report(tab)

  // The CSV writer quotes all of a row that has a semicolon.
  expect report.lines()[1]
    == `"The Salt Cartographer","2027-04-30","Needs review","","Main Competition; Home Ground; Panorama","In doubt","2027-06-30 at best","Doesn't apply","Doesn't apply","In doubt","2027-06-30 at best","In doubt","2027-06-30 at best","In doubt","Unknown"`
}

test "a search finds a section's films, and is kept while one of them is looked at" {
  tab = open_tab("/")
  tab.type(css("input[type=search]"), "main competition")
  wait(1s)
  tab.click("Marrow")
  tab.back()
  expect tab.texts(css("tbody .title")) == ["The Salt Cartographer", "Marrow"]
}

test "a programme of 800 films is counted, and one of them can be changed" {
  set_time_limit(120s)
  var large = sample.as_of(today)
  eight = copy large.films
  large.films = List.filled_by(800, id => Film { ..eight[id % 8], id })
  tab = open_tab("/")
  store(tab, large)
  expect tab.texts(css(".marquee dd")) == ["600", "100", "100"]
  tab.visit("/?film=2")
  tab.click("Remove Campus film club")
  tab.click("All films")
  expect tab.texts(css(".marquee dd")) == ["601", "99", "100"]
}

test "a search finds a film by a section that's in doubt" {
  tab = open_tab("/")
  tab.type(css("input[type=search]"), "real lives")
  wait(1s)
  expect tab.texts(css("tbody .title")) == ["A Grammar of Bees"]
}

test "a search finds a film by every name and premiere in its row" {
  // This film has a premiere and a section that are sure, and one of each that's in doubt.
  tab = open_changed("/", whole => whole.films.retain(film => film.id == 3))
  shown = tab.texts(css("tbody .title, tbody small, tbody .wreath, tbody .badge"))
  expect shown.size == 6
  for text in shown {
    tab.type(css("input[type=search]"), text.replace(", if cleared", "").replace(" in doubt", ""))
    wait(1s)
    expect tab.count(css("tbody .title")) == 1
  }
}

test "sorting by the latest day puts “No limit” after every date, and “—” last both ways" {
  tab = open_tab("/")
  tab.click(css("th button", showing: "Holds until"))
  expect tab.texts(css(".latest"))
    == ["May 6, 2027", "May 19, 2027", "Jun 13, 2027", "No limit", "No limit", "No limit", "—", "—"]
  tab.click(css("th button", showing: "Holds until"))
  expect tab.texts(css(".latest"))
    == ["No limit", "No limit", "No limit", "Jun 13, 2027", "May 19, 2027", "May 6, 2027", "—", "—"]
}

// The first day that's booked in Porto for each of some films, which are proposed for `opens`.
const bookings: List<Day?> = [opens - 1, opens + 1, opens + 40, opens + 400, 2_932_896, none]

test "films are sorted by how long they can wait, whatever their order and however far off that is" {
  set_time_limit(120s)
  var shuffled = bookings + bookings, generator = random.new(each(0..4))
  generator.shuffle(edit shuffled)
  tab = open_changed("/", whole => {
    whole.films = List.filled_by(shuffled.size, id => Film {
      ..whole.films[0],
      id,
      screenings: if shuffled[id] is some(day) { [shown_in(porto, day)] } else { [] },
    })
  })

  rising: List<Text> = ["Apr 30, 2027", "Jun 8, 2027", "Jun 2, 2028", "Dec 30, 9999", "No limit"]
  for order in [rising, rising.reversed()] {
    tab.click(css("th button", showing: "Holds until"))
    expect tab.texts(css(".latest")) == (order + ["—"]).flat_map(it => [Text(it), Text(it)])
  }
}

test "a search finds a film by its latest day, and by no day that isn't shown" {
  (typed, found) = each(("Jun 13", 1), ("9999", 0), ("Dec", 0))
  tab = open_tab("/")
  tab.type(css("input[type=search]"), typed)
  wait(1s)
  expect tab.count(css("tbody .title")) == found
}
