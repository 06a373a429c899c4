// Everything that the page saves, and the changes that can be made to it. A change to a row that
// another tab has removed does nothing, unless it's a form's, which drafts.stet decides.
import json { Json }
import ./answers { Meaning, Question }
import ./drafts { Draft }
import ./festival { Festival }
import ./film { Film }
import ./merge
import ./names { Name }
import ./screening { Screening }
import ./section { Rule, Section }

pub data Programme { festival: Festival, sections: List<Section>, films: List<Film> }
  where festival.region is not none or not sections.any(section => section.asks_for_region())

Programme is Json

// Returns none unless the text is a whole programme, in which no two rows of a list share an id,
// and any region has a name that saved work may have.
pub fn read(text: Str) -> Programme? {
  found = try json.try_decode<Programme>(text)
  is_sound = are_distinct(found.films.map(film => film.id))
    and are_distinct(found.sections.map(section => section.id))
    and found.films.all(film => are_distinct(film.screenings.map(it => it.id)))
    and found.sections.all(section => are_distinct(section.conditions.map(it => it.id)))
    and (found.festival.region?.has_readable_name(found.festival.host) else true)
  if is_sound { found } else { none }
}

fn are_distinct(ids: [Int]) -> Bool { Set.of(ids).size == ids.size }

// These sections ask for a regional premiere.
pub data RegionNeeded { sections: List<Name> }

pub fn Programme.set_festival(edit self, festival: Festival) {
  spec is_asked_for = any section in old @sections {
    any it in section.conditions { it.rule is :premiere(:region, _) }
  }

  claim fails == (festival.region is none and is_asked_for)
  claim if fails {
    identical(self, old self)
  } else {
    identical(@festival, festival)
      and identical(@sections, old @sections)
      and identical(@films, old @films)
  }

  asking = @sections.filter(section => section.asks_for_region())
  if festival.region is none and not asking.is_empty() {
    fail RegionNeeded { sections: asking.map(section => section.name) }
  }

  @festival = festival
}

// Adds the film, or changes the one that has its id and keeps that one's screenings.
pub fn Programme.put_film(edit self, draft: Draft<Film>) {
  spec before = old @films
  claim identical(self, Programme { ..old self, films: @films })
  claim match (draft, before.find_where(film => film.id == draft.entered().id)) {
    (:changed(opened, entered), some(at)) =>
      replaces(@films, before, at, merge.films(before[at], opened, entered))
    (:new(entered) | :changed(_, entered), none) => @films == before + [entered]
    else => @films == before
  }

  // An untouched form takes back nothing that another tab has done.
  claim if draft is :untouched(_) { @films == before }

  draft.put_in(edit @films, film => film.id, merge.films)
}

pub fn Programme.change_film(edit self, id: Int, change: fn(edit Film)) {
  if edit @films.first_where(film => film.id == id) is some(film) { change(edit film) }
}

pub fn Programme.change_section(edit self, id: Int, change: fn(edit Section)) {
  if edit @sections.first_where(section => section.id == id) is some(section) {
    change(edit section)
  }
}

// `given` has the answers about cities' names from the screening's form. Only those that its place
// still asks for are saved, which leaves out one whose city was retyped, or that another tab has
// answered first. One that's saved counts as a change to the form.
pub fn Programme.put_screening(
  edit self,
  film_id: Int,
  draft: Draft<Screening>,
  given: Map<Question, Meaning>,
) {
  spec before = old @films
  spec entered = draft.entered()
  spec is_answered = any it in entered.place.questions((old @festival).as_host()) { given.has(it) }
  spec is_untouched = draft is :untouched(_) and not is_answered
  claim identical(@sections, old @sections)
  claim identical(@festival, Festival { ..old @festival, answers: @festival.answers })
  claim if not is_answered { identical(@festival, old @festival) }
  claim match before.find_where(film => film.id == film_id) {
    some(at) =>
      replaces(@films, before, at, Film { ..before[at], screenings: @films[at].screenings })
    none => @films == before
  }

  claim if before.find_where(film => film.id == film_id) is some(at) {
    match (draft, before[at].screenings.find_where(other => other.id == entered.id)) {
      (:changed(opened, _), some(position)) => replaces(
        @films[at].screenings,
        before[at].screenings,
        position,
        merge.screenings(before[at].screenings[position], opened, entered),
      )
      (_, some(_)) => @films[at].screenings == before[at].screenings
      (_, none) => is_untouched or @films[at].screenings == before[at].screenings + [entered]
    }
  }

  // An untouched form takes back nothing that another tab has done.
  claim if is_untouched { @films == before }

  asked = draft.entered().place.questions(@festival.as_host())
  with_answers = if asked.any(it => given.has(it)) { draft.touched() } else { draft }
  @change_film(
    film_id,
    film => with_answers.put_in(edit film.screenings, it => it.id, merge.screenings),
  )
  for question, meaning in given {
    if asked.has(question) { @festival.answer(question, meaning) }
  }
}

pub fn Programme.set_rule(edit self, section_id: Int, condition_id: Int, rule: Rule) {
  // Another tab may have just removed the region.
  if rule is :premiere(:region, _) and @festival.region is none { return }
  @change_section(section_id, section => {
    for edit condition in section.conditions {
      if condition.id == condition_id { condition.rule = rule }
    }
  })
}

// `after` is `before` with this one row put in place of another.
spec fn replaces<T: Equal>(after: [T], before: [T], at: Int, row: T) -> Bool {
  after.size == before.size and every i in 0..before.size {
    after[i] == if i == at { row } else { before[i] }
  }
}

// The types rule these out, so no change from any tab can bring them about.
pub proof fn the_region_is_always_sound(whole: Programme) {
  claim if whole.festival.region is some(region) {
    region.countries.has(whole.festival.host.country)
  }

  claim every section in whole.sections {
    every it in section.conditions {
      if it.rule is :premiere(:region, _) { whole.festival.region is not none }
    }
  }
}
