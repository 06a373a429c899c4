import ../rules/fixtures { film_with, in_porto, lisbon, paris, porto, shown }
import ../rules/screening { Place }

const places: List<Place> = [
  :venue(:city(porto)), :venue(:city(lisbon)), :venue(:city(paris)), :venue(:country("Portugal")),
  :venue(:world), :online_in([:city(lisbon)]), :online_except([:country("Portugal")]),
]

type PlaceNumber = Int where 0 <= it < places.size
type NearDay = Int where 52 <= it <= 65

test "a film keeps its billing through the day that it holds until, and no longer" (
  sketches: List<(PlaceNumber, NearDay?)>,
) {
  for few in sketches.chunks(3) {
    film = film_with(few.map(((place, day)) => shown(places[place], day)))
    row = row_for(film, in_porto, [])
    if row.premiere is none {
      expect row.latest is none
      continue
    }

    for day in film.proposed..=66 {
      is_kept = row_for(Film { ..film, proposed: day }, in_porto, []).premiere == row.premiere
      expect is_kept == (row.latest.map(latest => days.date(day) <= latest) else true)
    }
  }
}
