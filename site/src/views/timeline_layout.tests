import ../rules/fixtures { in_porto, porto, shown, shown_in }
import ../rules/screening { public_showings }
import ../rules/territory { Level }

test "a lane changes on the day of each screening that matters" {
  premiere = in_porto.premiere(:city, public_showings)
  history = [shown_in(porto, 80), shown_in(porto, 60), shown(:venue(:world), 30)]
  expect Span { first: 0, end: 100 }.stretches(premiere, history) == [
    Stretch { first: 0, end: 30, standing: :holds },
    Stretch { first: 30, end: 60, standing: :in_doubt },
    Stretch { first: 60, end: 100, standing: :lost },
  ]
}

// These reach past both ends of the span below.
type NearDay = Int where 0 <= it <= 12

test "each day of a lane is drawn once, as the premiere would stand on it" (
  showings: List<(Level, NearDay?)>,
) {
  premiere = in_porto.premiere(:city, public_showings)
  history = showings.map(((level, day)) => shown(:venue(porto.territory(level)), day))
  lane = Span { first: 2, end: 11 }.stretches(premiere, history)
  for day in 2..11 {
    expect lane.filter(it => it.first <= day < it.end).map(it => it.standing)
      == [premiere.standing(history, day)]
  }
}

test "any dates give a short span that has the proposed day" (proposed: Day, others: List<Day>) {
  span = span_around(proposed, others)
  expect span.has(proposed) and span.end - span.first < 5 * 365
  expect span.ticks().size <= 7
  expect others.all(day => 0.0 <= span.at(day) <= 100.0)
}

test "pins that would overlap are stacked" {
  expect tiers([10.0, 11.0, 12.0, 16.0, 50.0], 5.0) == [0, 1, 2, 0, 0]
}
