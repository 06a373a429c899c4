import ./days { Day }
import ./film { Details }
import ./fixtures { film_with, in_porto, lisbon, paris, porto, section_with, shown, shown_in }
import ./screening { public_showings }

fn each_verdict(film: Film, rules: [Rule]) -> List<Verdict> {
  rules.map(rule => section_with([rule]).verdict(film, in_porto))
}

test "a section with no conditions takes every film" {
  expect section_with([]).verdict(film_with([shown_in(paris, none)]), in_porto) == :met
}

test "limits include their own value" {
  film = film_with([])
  expect each_verdict(film, [:at_least(90), :at_least(91)]) == [:met, :unmet]
  expect each_verdict(film, [:at_most(90), :at_most(89)]) == [:met, :unmet]
  expect each_verdict(film, [:finished_since(2026), :finished_since(2027)]) == [:met, :unmet]
}

test "a form can be asked for or ruled out" {
  film = film_with([])
  expect each_verdict(film, [:form(:fiction), :form(:animation)]) == [:met, :unmet]
  expect each_verdict(film, [:not_form(:fiction), :not_form(:animation)]) == [:unmet, :met]
}

test "a premiere can be asked of home films alone, and a co-production is one" {
  rules: List<Rule> = [
    :made(:home), :made(:abroad), :premiere(:world, :home), :premiere(:world, :abroad),
  ]
  var film = film_with([shown_in(paris, 10)])
  expect each_verdict(film, rules) == [:unmet, :met, :met, :unmet]
  film.details.countries.push("Portugal")
  expect each_verdict(film, rules) == [:met, :unmet, :unmet, :met]
  film.details.countries.clear()
  expect each_verdict(film, rules) == [:in_doubt, :in_doubt, :in_doubt, :in_doubt]
}

test "a film of unknown origin is let in by a premiere that holds, and no one condition shuts it out" {
  rules: List<Rule> = [:premiere(:world, :home), :premiere(:world, :abroad)]
  for (day, expected) in [(some(Day(56)), Verdict.met), (none, :in_doubt), (55, :in_doubt)] {
    var film = film_with([shown_in(paris, day)])
    film.details.countries.clear()
    expect each_verdict(film, rules) == [expected, expected]
  }
}

test "a missing fact is a doubt, unless another condition rules the film out" {
  film = Film { ..film_with([]), details: Details { title: "Untitled" } }
  expect each_verdict(film, [:at_least(60), :finished_since(2020)]) == [:in_doubt, :in_doubt]
  expect section_with([:at_least(60), :form(:animation)]).verdict(film, in_porto) == :unmet
}

test "each section decides which showings count" {
  film = film_with([shown(:online_except([]), 10)])
  rules = [Rule.premiere(:city, :anywhere)]
  rooms_only = Counting { ..public_showings, online: false }
  expect section_with(rules).verdict(film, in_porto) == :unmet
  expect section_with(rules, counting: rooms_only).verdict(film, in_porto) == :met
}

test "a section asks a home film for a world premiere in place of an international one" {
  rules = [Origin.anywhere, :home, :abroad].map(origin => Rule.premiere(:international, origin))
  var film = film_with([shown_in(paris, 10)])
  expect each_verdict(film, rules) == [:met, :met, :met]
  film.details.countries.push("Portugal")
  expect each_verdict(film, rules) == [:unmet, :unmet, :met]
  film.details.countries.clear()
  expect each_verdict(film, rules) == [:in_doubt, :in_doubt, :in_doubt]

  // As a home film it would fail the one, and as a foreign film the other.
  expect section_with([rules[0], :made(:home)]).verdict(film, in_porto) == :unmet
}

// Fills in the blanks with every origin and running time that these rules could tell apart.
fn could_be_cleared(rules: [Rule], film: Film) -> Bool {
  var lengths: List<Minutes> = [1]
  for rule in rules {
    if rule is :at_least(minutes) { lengths.push(minutes) }
  }

  [porto.country, paris.country].any(country => lengths.any(minutes => {
    details = Details { ..film.details, countries: [country], minutes, year: 9999 }
    section_with(rules).verdict(Film { ..film, details }, in_porto) == :met
  }))
}

test "a film with no facts is refused just when no facts would get it in" (rules: List<Rule>) {
  screenings = [shown_in(each(paris, lisbon, porto), 10)]
  film = Film { ..film_with(screenings), details: Details { title: "Untitled" } }
  for few in rules.chunks(3) {
    expect (section_with(few).verdict(film, in_porto) != :unmet) == could_be_cleared(few, film)
  }
}
