import ../concerns { Concern }
import ../fixtures { faro, film_with, iberia, in_iberia, in_porto, paris, section_with, shown }
import ../region { Region }
import ../release { Reached }
import ../screening { Counting }
import ../section { Rule }

// The festival's region, an earlier one of that name, one that lacks the host, and some entries
// that are inside them or not.
const pool: List<Reach> = [
  :region(iberia),
  :region(Region { ..iberia, countries: Set.of(["Portugal"]) }),
  :region(Region { name: "Pyrenees", countries: Set.of(["France", "Spain"]) }),
  :country("Portugal"),
  :country("Spain"),
  :country("Peru"),
  :city(faro),
  :city(paris),
]

type PoolNumber = Int where 0 <= it < pool.size
type NearDay = Int where 0 <= it <= 80
data Sketch { first: PoolNumber, second: PoolNumber?, is_worldwide: Bool, day: NearDay? }

fn Sketch.entries(self) -> List<Reach> {
  if @second is some(second) { [pool[@first], pool[second]] } else { [pool[@first]] }
}

fn by_country(entries: [Reach]) -> List<Reach> {
  var listed = List<Reach>()
  for entry in entries {
    if entry is :region(region) {
      for country in region.countries { listed.push(:country(country)) }
    } else {
      listed.push(entry)
    }
  }

  listed
}

fn released(sketches: [Sketch], enter: fn([Reach]) -> List<Reach>) -> Film {
  film_with(List.filled_by(sketches.size, id => {
    entries = enter(sketches[id].entries())
    place: Place = if sketches[id].is_worldwide {
      :online_except(entries.filter_map(it => it.as_block()))
    } else {
      :online_in(Reached.of(entries) else panic("a sketch has an entry"))
    }

    Screening { ..shown(place, sketches[id].day), id }
  }))
}

// The same concern, about that film's screening of the same id.
fn about(film: Film, concern: Concern) -> Concern {
  match concern {
    :clash(it, stake) => :clash(film.screenings[it.id], stake)
    :vague(it, stake) => :vague(film.screenings[it.id], stake)
    :unanswered(question, it, stake) => :unanswered(question, film.screenings[it.id], stake)
    :missing(fact) => :missing(fact)
  }
}

test "the things to chase and the latest days are the same by region or by country" (
  sketches: List<Sketch>,
  rules: List<Rule>,
  counting: Counting,
  has_countries: Bool,
  has_region: Bool,
) {
  set_time_limit(120s)
  var named = released(sketches, entries => entries), plain = released(sketches, by_country)
  if not has_countries {
    named.details.countries.clear()
    plain.details.countries.clear()
  }

  var sections = List<Section>()
  for pair in rules.chunks(2) { sections.push(section_with(pair, counting: counting)) }

  festival = if has_region { in_iberia } else { in_porto }
  today = 30
  expect concerns.find(named, festival, sections, today).map(it => about(plain, it))
    == concerns.find(plain, festival, sections, today)
  for level in festival.levels() {
    premiere = festival.premiere(level, counting, named) else panic("a foreign film has them all")
    expect premiere.deadline(named.screenings) == premiere.deadline(plain.screenings)
  }
}
