import ./fixtures { lisbon, paris, porto, shown, shown_in }

const in_portugal = fixtures.premiere_at(:country)
const in_porto = fixtures.premiere_at(:city)

test "a film that has never been shown is a premiere on any day" (day: Day) {
  expect in_portugal.standing([], day) == :holds
  expect in_portugal.deadline([]) == :open
}

test "a premiere holds until the day before the first screening in its territory" {
  history = [shown_in(porto, 30), shown_in(paris, 10), shown_in(lisbon, 20)]
  expect in_portugal.deadline(history) == :until(19)
  expect in_porto.deadline(history) == :until(29)
  expect in_portugal.standing(history, 19) == :holds
  expect in_portugal.standing(history, 20) == :lost
}

test "the first and last days of the calendar have a day before them" {
  expect in_porto.deadline([shown_in(porto, -32_872)]) == :until(-32_873)
  expect in_porto.deadline([shown_in(porto, 2_932_896)]) == :until(2_932_895)
}

test "an undated screening raises a doubt only where it could matter" {
  undated = shown_in(lisbon, none)
  expect in_portugal.standing([undated], 50) == :in_doubt
  expect in_portugal.deadline([undated]) == :unknown(none)
  expect in_portugal.deadline([undated, shown_in(porto, 60)]) == :unknown(59)
  expect in_porto.standing([undated], 50) == :holds
  expect in_portugal.standing([Screening { ..undated, is_private: true }], 50) == :holds
  expect in_portugal.standing([undated, shown_in(porto, 10)], 50) == :lost
}

test "a screening in an unknown city raises a doubt from its day on" {
  history = [shown(:venue(:country("Portugal")), 20)]
  expect in_porto.deadline(history) == :until(19)
  expect in_porto.standing(history, 20) == :in_doubt
}

test "a booking clashes only with a premiere that could still be saved" {
  (tonight, later) = (shown_in(lisbon, 10), shown_in(lisbon, 51))
  expect in_portugal.clashes([later, tonight], 50, 10) == [tonight]
  expect in_portugal.clashes([later, tonight], 50, 11).is_empty()
  expect in_portugal.clashes([tonight, shown_in(porto, 9)], 50, 10).is_empty()
}
