// Everything that the page saves, and the changes that can be made to it. If another tab has
// removed a row, saving a change in its form puts it back, and anything else done to it does
// nothing.
import json { Json }
import ./festival { Festival }
import ./film { Film }
import ./merge
import ./names { Name }
import ./screening { Screening }
import ./section { Rule, Section }

pub data Programme { festival: Festival, sections: List<Section>, films: List<Film> }
  where festival.region is not none or not sections.any(section => section.asks_for_region())

Programme is Json

// Returns none unless the text is a whole programme, in which no two rows of a list share an id,
// and no two premieres a name.
pub fn read(text: Str) -> Programme? {
  found = try json.try_decode<Programme>(text)
  is_sound = are_distinct(found.films.map(film => film.id))
    and are_distinct(found.sections.map(section => section.id))
    and found.films.all(film => are_distinct(film.screenings.map(it => it.id)))
    and found.sections.all(section => are_distinct(section.conditions.map(it => it.id)))
    and (found.festival.region?.has_own_name(found.festival.host) else true)
  if is_sound { found } else { none }
}

fn are_distinct(ids: [Int]) -> Bool { Set.of(ids).size == ids.size }

// These sections ask for a regional premiere.
pub data RegionNeeded { sections: List<Name> }

pub fn Programme.set_festival(edit self, festival: Festival) {
  spec is_asked_for = any section in old @sections {
    any it in section.conditions { it.rule is :premiere(:region, _) }
  }

  claim fails == (festival.region is none and is_asked_for)
  claim if fails {
    identical(self, old self)
  } else {
    identical(@festival, festival)
      and identical(@sections, old @sections)
      and identical(@films, old @films)
  }

  asking = @sections.filter(section => section.asks_for_region())
  if festival.region is none and not asking.is_empty() {
    fail RegionNeeded { sections: asking.map(section => section.name) }
  }

  @festival = festival
}

// Adds the film, or changes the one that has this id and keeps its screenings. `opened` is none for
// a new one.
pub fn Programme.put_film(edit self, opened: Film?, entered: Film) {
  spec before = old @films
  spec is_untouched = opened?.details == entered.details and opened?.proposed == entered.proposed
  claim identical(self, Programme { ..old self, films: @films })
  claim match before.find_where(film => film.id == entered.id) {
    some(at) => replaces(@films, before, at, merge.films(before[at], opened else entered, entered))
    none => is_untouched or @films == before + [entered]
  }

  // An untouched form takes back nothing that another tab has done.
  claim if is_untouched { @films == before }

  if edit @films.first_where(film => film.id == entered.id) is some(film) {
    film = merge.films(film, opened else entered, entered)
  } else if opened?.details != entered.details or opened?.proposed != entered.proposed {
    @films.push(entered)
  }
}

pub fn Programme.change_film(edit self, id: Int, change: fn(edit Film)) {
  if edit @films.first_where(film => film.id == id) is some(film) { change(edit film) }
}

pub fn Programme.change_section(edit self, id: Int, change: fn(edit Section)) {
  if edit @sections.first_where(section => section.id == id) is some(section) {
    change(edit section)
  }
}

// `opened` is none for a new screening. An answer about a city's name is a change to its form too.
pub fn Programme.put_screening(
  edit self,
  film_id: Int,
  opened: Screening?,
  entered: Screening,
  has_answers: Bool = false,
) {
  spec before = old @films
  spec is_untouched = opened == entered and not has_answers
  claim identical(self, Programme { ..old self, films: @films })
  claim match before.find_where(film => film.id == film_id) {
    some(at) =>
      replaces(@films, before, at, Film { ..before[at], screenings: @films[at].screenings })
    none => @films == before
  }

  claim if before.find_where(film => film.id == film_id) is some(at) {
    match before[at].screenings.find_where(other => other.id == entered.id) {
      some(position) => replaces(
        @films[at].screenings,
        before[at].screenings,
        position,
        merge.screenings(before[at].screenings[position], opened else entered, entered),
      )
      none => is_untouched or @films[at].screenings == before[at].screenings + [entered]
    }
  }

  // An untouched form takes back nothing that another tab has done.
  claim if is_untouched { @films == before }

  @change_film(film_id, film => {
    if film.screenings.find_where(other => other.id == entered.id) is some(position) {
      film.screenings[position] =
        merge.screenings(film.screenings[position], opened else entered, entered)
    } else if opened != entered or has_answers {
      film.screenings.push(entered)
    }
  })
}

pub fn Programme.set_rule(edit self, section_id: Int, condition_id: Int, rule: Rule) {
  // Another tab may have just removed the region.
  if rule is :premiere(:region, _) and @festival.region is none { return }
  @change_section(section_id, section => {
    for edit condition in section.conditions {
      if condition.id == condition_id { condition.rule = rule }
    }
  })
}

// `after` is `before` with this one row put in place of another.
spec fn replaces<T: Equal>(after: [T], before: [T], at: Int, row: T) -> Bool {
  after.size == before.size and every i in 0..before.size {
    after[i] == if i == at { row } else { before[i] }
  }
}

// The types rule these out, so no change from any tab can bring them about.
pub proof fn the_region_is_always_sound(whole: Programme) {
  claim if whole.festival.region is some(region) {
    region.countries.has(whole.festival.host.country)
  }

  claim every section in whole.sections {
    every it in section.conditions {
      if it.rule is :premiere(:region, _) { whole.festival.region is not none }
    }
  }
}
