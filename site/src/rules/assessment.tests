import ./fixtures {
  film_with, in_iberia, in_porto, lisbon, madrid, paris, porto, section_with, shown_in,
}
import ./screening { Counting, Screening }

const everything = Counting { private: true, unfinished: true, online: true }

test "a film is billed as the first premiere that holds" {
  billings = [paris, lisbon, porto].map(
    city => assess(film_with([shown_in(city, 10)]), in_porto, []).billing
  )
  expect billings == [some(Level.international), some(Level.city), none]
  expect assess(film_with([]), in_porto, []).billing == :world
}

test "a film goes for review although a section is sure to take it" {
  found = assess(film_with([shown_in(paris, none)]), in_porto, [section_with([])])
  expect found.status == :review and found.eligible.size == 1
  expect found.billing == :international and found.hoped == :world
}

test "an undated private showing matters only to a section that counts it and could take the film" {
  film = film_with([Screening { ..shown_in(paris, none), is_private: true }])
  lenient = section_with([:premiere(:world, :anywhere)])
  strict = section_with([:premiere(:world, :anywhere)], counting: everything)
  shorts = section_with([:premiere(:world, :anywhere), :at_most(30)], counting: everything)
  expect assess(film, in_porto, [lenient, shorts]).status == :eligible
  expect assess(film, in_porto, [lenient, strict]).status == :review
  expect assess(film, in_porto, [shorts]).status == :ineligible
}

test "every section that's in doubt is listed, in the festival's order" {
  sections = [
    section_with([:premiere(:country, :anywhere)]),
    section_with([:premiere(:city, :anywhere)]),
    section_with([:at_most(30)]),
    section_with([:premiere(:world, :anywhere)]),
  ]
  found = assess(film_with([shown_in(lisbon, none)]), in_porto, sections)
  expect found.in_doubt == [sections[0], sections[3]] and found.eligible == [sections[1]]
  expect found.billing == :city and found.hoped == :world
}

test "only a film that's known to be foreign is billed as an international premiere" {
  var film = film_with([shown_in(paris, 10)])
  film.details.countries.push("Portugal")
  at_home = assess(film, in_porto, [])
  expect at_home.billing == :country and at_home.hoped is none and at_home.status == :ineligible
  film.details.countries.clear()
  unknown = assess(film, in_porto, [])
  expect unknown.billing == :country
    and unknown.hoped == :international
    and unknown.status == :review
}

test "a doubt that comes after the billing isn't named, but still sends the film for review" {
  var film = film_with([shown_in(paris, 10), shown_in(madrid, none)])
  film.details.countries.push("Spain")
  found = assess(film, in_iberia, [section_with([])])
  expect found.billing == :international and found.hoped is none and found.status == :review
}
