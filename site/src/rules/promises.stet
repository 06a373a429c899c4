// What must never happen to an audience or a film-maker, stated apart from how the rules decide.
import ./days { Day }
import ./premiere { Premiere }
import ./screening { Counting, Screening }
import ./territory { City }

// Whatever date an undated screening turns out to have, no firm answer has to be taken back.
pub proof fn a_found_date_overturns_nothing(
  premiere: Premiere,
  history: List<Screening>,
  dated: List<Screening>,
  day: Day,
) {
  require dated.size == history.size
  require every i in 0..history.size {
    dated[i] == history[i] or Screening { ..dated[i], day: none } == history[i]
  }

  spec before = premiere.standing(history, day)
  claim before == :in_doubt or premiere.standing(dated, day) == before
}

// Hearing of more screenings, in any order, never wins a premiere back.
pub proof fn more_screenings_never_help(
  premiere: Premiere,
  fewer: List<Screening>,
  more: List<Screening>,
  day: Day,
) {
  require every other in fewer { more.has(other) }
  claim if premiere.standing(more, day) == :holds { premiere.standing(fewer, day) == :holds }
  claim if premiere.standing(fewer, day) == :lost { premiere.standing(more, day) == :lost }
}

// A film is never called a world premiere while its country's or its city's is in question.
pub proof fn a_wider_premiere_includes_the_narrower(
  city: City,
  counting: Counting,
  history: List<Screening>,
  day: Day,
) {
  spec in_world = Premiere { territory: :world, counting }.standing(history, day)
  spec in_country = Premiere { territory: :country(city.country), counting }.standing(history, day)
  spec in_city = Premiere { territory: :city(city), counting }.standing(history, day)
  claim if in_world == :holds { in_country == :holds }
  claim if in_country == :holds { in_city == :holds }
}
