// The territories that a film was made in or has been to, each with the screenings that count in
// it.
import extra/tree_view { Item }
import ../rules/area { Area }
import ../rules/atlas
import ../rules/film { Film }
import ../rules/premiere { Premiere }
import ../rules/region { Region }
import ../rules/screening { Counting, Screening }
import ../rules/territory { City, Country, Territory }
import ../state
import ../wording

// A region can be named after a country, whose row's id is that name.
const region_id = "the region"

pub view TerritoryTree(film: Film, counting: Counting) {
  live countries = atlas.for_film(film, state.festival.as_host())
  live territories = [Territory.world]
    + @countries.keys().map(it => Territory.country(it))
    + @countries.values().flat_map(cities => cities.map(it => Territory.city(it)))

  fn area_of(id: Str) -> Area? {
    if id == region_id { return Area.region(try state.festival.region) }
    Area.within(try @territories.first_where(it => wording.full_name_of(it) == id))
  }

  <tree_view.Tree
    items={[item(:world, branches(@countries, state.festival.region))]}
    label="Territories"
  >
    view text(row) {
      area = area_of(row.id) else return
      host = state.festival.as_host()
      <div
        class="territory"
        class.host={area.presence_of(:venue(:city(host.city)), host) == :inside}
      >
        <div class="name">{row.label}</div>
        if area is :within(:country(country)) and film.details.countries.has(country) {
          <div class="badge">"Made here"</div>
        }
        <div class="pins">
          <Pins history={film.history()} premiere={Premiere { area, counting, host }}/>
        </div>
      </div>
    }
  </tree_view.Tree>
}

fn branches(countries: Map<Country, List<City>>, chosen: Region?) -> List<Item> {
  var inside = List<Item>(), outside = List<Item>()
  for country, cities in countries {
    branch = item(:country(country), cities.map(city => item(:city(city), [])))
    if chosen?.countries.has(country) == true { inside.push(branch) } else { outside.push(branch) }
  }

  region = chosen else return outside
  [Item { id: region_id, label: region.name, children: inside, starts_open: true }] + outside
}

fn item(territory: Territory, children: [Item]) -> Item {
  Item {
    id: wording.full_name_of(territory),
    label: wording.name_of(territory),
    children,
    starts_open: true,
  }
}

view Pins(history: [Screening], premiere: Premiere) {
  for index, screening in history {
    if not premiere.may_count(screening) { continue }
    is_unsure = premiere.area.presence_of(screening.place, premiere.host) == :unknown
    <div
      class="pin"
      class.unsure={is_unsure or screening.day is none}
      data-tip={wording.summary(screening)}
    >
      "{index + 1}" if is_unsure { "?" }
    </div>
  }
  if not history.any(screening => premiere.may_count(screening)) { <div class="muted">"none"</div> }
}
