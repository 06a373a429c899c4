import ./fixtures { film_with, in_porto, lisbon, paris, section_with, shown_in }

const small = Programme {
  festival: in_porto,
  sections: [section_with([:premiere(:world, :home), :at_least(60)])],
  films: [film_with([shown_in(paris, 10)])],
}

test "a programme reads back as it was written" { expect read(json.encode(small)) == small }

test "a damaged programme isn't read" {
  text = json.encode(small)
  expect read("\{}") is none
  expect read(text.replace("France", "Atlantis")) is none
  expect read(text.replace(`"closes":59`, `"closes":49`)) is none
  expect read(json.encode(Programme { ..small, films: small.films + small.films })) is none
}

test "changing a film keeps its screenings, and saving twice adds nothing" {
  var changed = small
  for _ in 0..2 {
    changed.put_film(1, Details { title: "Renamed" }, 52)
    changed.put_film(2, Details { title: "New" }, 53)
    changed.put_screening(1, Screening { ..shown_in(lisbon, 20), id: 7 })
    changed.put_screening(99, shown_in(lisbon, 20))
  }

  expect changed.films.map(it => "{it.details.title} {it.proposed} {it.screenings.size}")
    == ["Renamed 52 2", "New 53 0"]
}
