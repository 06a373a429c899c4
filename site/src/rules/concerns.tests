import ./film { Details }
import ./fixtures {
  faro, film_with, in_iberia, in_porto, lisbon, madrid, oporto, paris, porto, premiere_at,
  section_with, shown, shown_in,
}
import ./screening { Counting, Place }
import ./territory { City }
import ./assessment

const today = 20
const everything = Counting { private: true, unfinished: true, online: true }

fn billing(level: Level) -> Stake { Stake { premiere: premiere_at(level), section: none } }

test "a booking is named with the first premiere that moving it could save" {
  booking = shown_in(lisbon, 52)
  expect find(film_with([booking]), in_porto, [], today) == [:clash(booking, billing(:world))]
  expect find(film_with([booking, shown_in(paris, 10)]), in_porto, [], today)
    == [:clash(booking, billing(:international))]
  expect find(film_with([booking, shown_in(madrid, 10)]), in_porto, [], today)
    == [:clash(booking, billing(:country))]
  expect find(film_with([booking, shown_in(lisbon, 10)]), in_porto, [], today).is_empty()
  expect find(film_with([shown_in(lisbon, 56)]), in_porto, [], today).is_empty()
}

test "a booking that spoils only the city's premiere is pointed out" {
  booking = shown_in(porto, each(today, 55))
  expect find(film_with([shown_in(lisbon, 10), booking]), in_porto, [], today)
    == [:clash(booking, billing(:city))]
}

test "every booking and every vague screening is named, each with its own premiere" {
  (in_lisbon, in_town) = (shown_in(lisbon, 30), shown_in(porto, 31))
  expect find(film_with([in_town, in_lisbon]), in_porto, [], today)
    == [:clash(in_town, billing(:world)), :clash(in_lisbon, billing(:world))]

  (undated, unplaced) = (shown_in(porto, none), shown(:venue(:world), 5))
  expect find(film_with([undated, unplaced, in_lisbon]), in_porto, [], today) == [
    :clash(in_lisbon, billing(:international)),
    :vague(undated, billing(:city)),
    :vague(unplaced, billing(:city)),
  ]
}

test "a private booking clashes only with a section that counts it and could take the film" {
  booking = Screening { ..shown_in(paris, 30), is_private: true }
  strict = section_with([:premiere(:world, :anywhere)], counting: everything)
  shorts = section_with([:premiere(:world, :anywhere), :at_most(30)], counting: everything)
  home = section_with([:premiere(:world, :home)], counting: everything)
  expect find(film_with([booking]), in_porto, [strict], today) == [
    :clash(booking, Stake {
      premiere: premiere_at(:world, counting: everything),
      section: strict.name,
    }),
  ]
  expect find(film_with([booking]), in_porto, [shorts, home], today).is_empty()
}

test "a missing fact is asked for once, and only if a section turns on it" {
  film = Film { ..film_with([]), details: Details { title: "Untitled" } }
  sections = [
    section_with([:at_least(60), :made(:home)]),
    section_with([:at_most(30)]),
    section_with([:form(:animation), :finished_since(2020)]),
  ]
  expect find(film, in_porto, sections, today) == [:missing(:minutes), :missing(:countries)]
}

test "a name is asked about once, and only if it leaves the city's premiere in doubt" {
  question = in_porto.as_host().question(faro)
  (dated, undated) = (shown_in(faro, 10), shown_in(City { ..faro, name: "FARO" }, none))
  expect find(film_with([dated]), in_porto, [], today)
    == [:unanswered(question, dated, billing(:city))]
  expect find(film_with([shown_in(faro, 56), dated, undated]), in_porto, [], today)
    == [:vague(undated, billing(:city)), :unanswered(question, dated, billing(:city))]
  expect find(film_with([dated, shown_in(oporto, 11)]), in_porto, [], today).is_empty()

  // A section that counts private showings may ask only for the country's premiere.
  private = Screening { ..undated, is_private: true }
  for (level, count) in [(Level.country, 0), (Level.city, 1)] {
    section = section_with([:premiere(level, :anywhere)], counting: everything)
    expect find(film_with([private]), in_porto, [section], today)
        .count(it => it is :unanswered(_, _, _))
      == count
  }
}

test "a film's unknown countries are asked for, and not a place that's known" {
  places_known: List<Place> = [
    :venue(:city(paris)),
    :venue(:country("Spain")),
    :online_except([:country("Portugal")]),
  ]
  var film = film_with(places_known.map(place => shown(place, 10)))
  film.details.countries.clear()
  expect find(film, in_porto, [], today) == [:missing(:countries)]

  // A date or a country that's missing is still asked for.
  unclear = each(shown_in(paris, none), shown(:venue(:world), 10))
  film.screenings.push(unclear)
  stake = Stake {
    premiere: Premiere { ..premiere_at(:international), area: :abroad([]) },
    section: none,
  }

  expect find(film, in_porto, [], today) == [:vague(unclear, stake), :missing(:countries)]
}

test "a section's international premiere is chased by its own switches, and as a home film needs it" {
  booking = Screening { ..shown_in(paris, 30), is_private: true }
  section = section_with([:premiere(:international, :anywhere)], counting: everything)
  var film = film_with([booking])
  expect find(film, in_porto, [section], today).is_empty()
  film.details.countries.clear()
  expect find(film, in_porto, [section], today) == [:missing(:countries)]
  film.details.countries.push("Portugal")
  expect find(film, in_porto, [section], today) == [
    :clash(booking, Stake {
      premiere: premiere_at(:world, counting: everything),
      section: section.name,
    }),
  ]
}

const places: List<Place> = [
  :venue(:city(porto)),
  :venue(:city(lisbon)),
  :venue(:city(paris)),
  :venue(:country("Portugal")),
  :venue(:world),
  :online_in([:country("Portugal")]),
  :online_except([:country("Portugal")]),
  :venue(:city(faro)),
  :venue(:city(oporto)),
  :online_in([:city(faro), :city(lisbon)]),
  :venue(:country("Spain")),
  :online_except([:country("Portugal"), :country("Spain")]),
]

type PlaceNumber = Int where 0 <= it < places.size
type NearDay = Int where 0 <= it <= 80
data Sketch { place: PlaceNumber, day: NearDay?, is_private: Bool }

test "a film goes for review just when there's a question to put" (
  sketches: List<Sketch>,
  rules: List<Rule>,
  counting: Counting,
  has_facts: Bool,
  has_region: Bool,
) {
  var film = film_with(sketches.map(it => Screening {
    ..shown(places[it.place], it.day),
    is_private: it.is_private,
  }))

  if not has_facts { film.details = Details { title: "Untitled" } }
  var sections = List<Section>()
  for pair in rules.chunks(2) { sections.push(section_with(pair, counting: counting)) }

  festival = if has_region { in_iberia } else { in_porto }
  has_question = find(film, festival, sections, today).any(concern => concern is not :clash(_, _))
  expect has_question == (assessment.assess(film, festival, sections).status == :review)
}
