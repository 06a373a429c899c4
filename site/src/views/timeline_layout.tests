import ../rules/fixtures { around_porto, porto, premiere_at, shown, shown_in }

test "a lane changes on the day of each screening that matters" {
  premiere = premiere_at(:city)
  history = [shown_in(porto, 80), shown_in(porto, 60), shown(:venue(:world), 30)]
  expect Span { first: 0, end: 100 }.stretches(premiere, history) == [
    Stretch { first: 0, end: 30, standing: :holds },
    Stretch { first: 30, end: 60, standing: :in_doubt },
    Stretch { first: 60, end: 100, standing: :lost },
  ]
}

// These reach past both ends of the span below.
type NearDay = Int where 0 <= it <= 12
type Depth = Int where 0 <= it < around_porto.size

test "each day of a lane is drawn once, as the premiere would stand on it" (
  showings: List<(Depth, NearDay?)>,
) {
  premiere = premiere_at(:city)
  history = showings.map(((depth, day)) => shown(:venue(around_porto[depth]), day))
  lane = Span { first: 2, end: 11 }.stretches(premiere, history)
  for day in 2..11 {
    expect lane.filter(it => it.first <= day < it.end).map(it => it.standing)
      == [premiere.standing(history, day)]
  }
}

test "any dates give a short span that has the proposed day" (proposed: Day, others: List<Day>) {
  span = span_around(proposed, others)
  expect span.has(proposed) and span.end - span.first < 5 * 365
  expect span.ticks().size <= 7
  expect others.all(day => 0.0 <= span.at(day) <= 100.0)
}

test "pins that would overlap are stacked" {
  expect tiers([10.0, 11.0, 12.0, 16.0, 50.0], 5.0) == [0, 1, 2, 0, 0]
}
