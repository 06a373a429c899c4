// The files in this folder say what must never happen to an audience or a film-maker, apart from
// how the rules decide. Each has one subject, and ends with its own helpers. These are shared.
import ../film { Film }
import ../screening { Screening }

// It's undated, or is no later than the film's proposed day.
pub spec fn could_come_first(seen: Screening, film: Film) -> Bool {
  if seen.day is some(day) { day <= film.proposed }
}

// Why the promises compare screenings in two ways: `==` and `has` ignore the order of the countries
// in a release's region, so two screenings can be equal without being the same value. That order
// decides nothing, as area.equal_places_count_alike proves, but the prover would have to be told so
// at each use. So a promise about any screening says `identical`, or `is_among` in place of `has`.
// One about a venue says `==` and `has`, since a venue names no region, and there the two ways
// agree.
pub spec fn is_among(screening: Screening, history: [Screening]) -> Bool {
  any it in history { identical(it, screening) }
}
