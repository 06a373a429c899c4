// The territories that a film has been to, each with the screenings that count in it.
import extra/tree_view { Item }
import ../rules/atlas
import ../rules/film { Film }
import ../rules/premiere { Premiere }
import ../rules/screening { Counting, Screening }
import ../rules/territory { Territory }
import ../state
import ../wording

pub view TerritoryTree(film: Film, counting: Counting) {
  live countries = atlas.merged(film.history(), state.festival.as_host())
  live branches = @countries.map(
    (country, cities) => item(:country(country), cities.map(city => item(:city(city), [])))
  )
  live territories = [Territory.world]
    + @countries.keys().map(it => Territory.country(it))
    + @countries.values().flat_map(cities => cities.map(it => Territory.city(it)))

  <tree_view.Tree items={[item(:world, @branches)]} label="Territories">
    view text(row) {
      territory = @territories.first_where(it => wording.full_name_of(it) == row.id) else return
      <div class="territory" class.host={territory.contains(:city(state.festival.host))}>
        <div class="name">{row.label}</div>
        <Pins
          history={film.history()}
          premiere={Premiere { area: :within(territory), counting, host: state.festival.as_host() }}
        />
      </div>
    }
  </tree_view.Tree>
}

fn item(territory: Territory, children: [Item]) -> Item {
  Item {
    id: wording.full_name_of(territory),
    label: wording.name_of(territory),
    children,
    starts_open: true,
  }
}

view Pins(history: [Screening], premiere: Premiere) {
  for index, screening in history {
    if not premiere.may_count(screening) { continue }
    is_unsure = premiere.area.presence_of(screening.place, premiere.host) == :unknown
    <div
      class="pin"
      class.unsure={is_unsure or screening.day is none}
      data-tip={wording.summary(screening)}
    >
      "{index + 1}" if is_unsure { "?" }
    </div>
  }
  if not history.any(screening => premiere.may_count(screening)) { <div class="muted">"none"</div> }
}
