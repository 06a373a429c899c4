import ./answers { Answer }
import ./film { Details }
import ./fixtures { film_with, in_iberia, in_porto, lisbon, paris, section_with, shown_in }
import ./region { Region }
import ./screening { Counting, Place }
import ./territory { City }

const small = Programme {
  festival: in_porto,
  sections: [section_with([:premiere(:world, :home), :at_least(60)])],
  films: [film_with([shown_in(paris, 10)])],
}

test "a programme reads back as it was written" { expect read(json.encode(small)) == small }

test "a damaged programme isn't read" {
  text = json.encode(small)
  expect read("\{}") is none
  expect read(text.replace("France", "Atlantis")) is none
  expect read(text.replace(`"closes":59`, `"closes":49`)) is none
  expect read(json.encode(Programme { ..small, films: small.films + small.films })) is none
}

test "any festival, rules and screening read back as they were written" (
  host: City,
  counting: Counting,
  rules: List<Rule>,
  details: Details,
  screening: Screening,
  given: List<Answer>,
) {
  section = section_with(rules, counting: counting)
  around = Region {
    name: "Around {host.name}, {host.country}",
    countries: Set.of(details.countries + [host.country]),
  }

  region = if section.asks_for_region() { around } else { none }
  whole = Programme {
    festival: Festival { ..in_porto, host, counting, answers: answers.of(given), region },
    sections: [section],
    films: [Film { ..film_with([screening]), details }],
  }

  expect read(json.encode(whole)) == whole
}

test "two sections, screenings or conditions with one id aren't read" {
  var damaged = small
  match each(0..3) {
    0 => damaged.sections.push(section_with([]))
    1 => damaged.films[0].screenings.push(shown_in(lisbon, 20))
    else => damaged.sections[0].conditions[1].id = 0
  }

  expect read(json.encode(damaged)) is none
}

test "setting a rule changes just that condition of that section" {
  var changed = small
  changed.sections.push(Section { ..small.sections[0], id: 2 })
  var expected = copy changed
  expected.sections[1].conditions[1].rule = :at_most(30)
  changed.set_rule(2, 1, :at_most(30))
  changed.set_rule(2, 99, :made(:home))
  changed.set_rule(99, 0, :made(:home))
  expect changed == expected
}

test "changing a film keeps its screenings, and saving twice adds nothing" {
  var changed = small
  renamed = Film { id: 1, details: Details { title: "Renamed" }, proposed: 52 }
  added = Film { id: 2, details: Details { title: "New" }, proposed: 53 }
  booking = Screening { ..shown_in(lisbon, 20), id: 7 }
  for _ in 0..2 {
    changed.put_film(drafts.of_film(small.films[0], renamed))
    changed.put_film(:new(added))
    changed.put_screening(1, :new(booking), Map())
    changed.put_screening(99, :new(booking), Map())
  }

  expect changed.films.map(it => "{it.details.title} {it.proposed} {it.screenings.size}")
    == ["Renamed 52 2", "New 53 0"]
}

test "a region isn't read if it lacks the host's country, or has no name of its own" {
  text = json.encode(Programme { ..small, festival: in_iberia })
  expect read(text)?.festival.region == fixtures.iberia
  expect read(text.replace(`["Portugal","Spain"]`, `["Spain"]`)) is none
  for name in [" ", "World", "INTERNATIONAL", "Portugal", "Pôrto"] {
    expect read(text.replace("Iberia", name)) is none
  }
}

test "no section is left asking for a region that isn't there" {
  regional = Rule.premiere(:region, :home)
  var changed = small
  changed.set_rule(1, 0, regional)
  expect changed == small

  changed.set_festival(in_iberia)
  changed.set_rule(1, 0, regional)
  expect changed.set_festival(in_porto) fails RegionNeeded { sections: ["Section"] }
  expect changed.festival == in_iberia and changed.sections[0].conditions[0].rule == regional
}

test "a release's region reads back as one entry, unless it has no countries" {
  place = each(
    Place.online_in([:city(paris), :region(fixtures.iberia)]),
    Place.online_except([:country("Peru"), :region(fixtures.iberia)]),
  )
  whole = Programme { ..small, films: [film_with([fixtures.shown(place, 10)])] }
  text = json.encode(whole)
  expect read(text) == whole
  expect read(text.replace(`["Portugal","Spain"]`, "[]")) is none
}
