import text_search
import widgets/combobox
import ../rules/atlas
import ../rules/region { Region }
import ../rules/release { Reach }
import ../rules/territory { City }
import ../state
import ../wording
import ./place_entry { Kind, PlaceEntry }
import ./territory_fields { CountryField, TerritoriesField, every_country }

pub view PlaceFields(edit entry: PlaceEntry) {
  // The cities that have been entered before are offered, so that each keeps one spelling.
  live cities = atlas.of(state.films.flat_map(film => film.screenings), state.festival.host)
    .values()
    .flat_map(it => it)
  live region_and_countries = region_entries() + every_country

  <label>
    "Where"
    <select value={edit @entry.kind}>
      for kind in Kind.all { <option value={kind.name}>{kind.label}</option> }
    </select>
  </label>
  match @entry.kind {
    :venue => <VenueFields cities={@cities} country={edit @entry.country} city={edit @entry.city}/>
    :online_in => <TerritoriesField
      id="reached"
      label="Territories reached"
      chosen={@entry.reached}
      strays={edit @entry.strays}
      offered={@region_and_countries + @cities.map(city => Reach.city(city))}
      on.change={@entry.reached = value}
    />
    :online_except => <TerritoriesField
      id="blocked"
      label="Blocked in, if anywhere"
      chosen={@entry.blocked.map(it => it.as_reach())}
      strays={edit @entry.strays}
      offered={@region_and_countries}
      on.change={@entry.blocked = value.filter_map(it => it.as_block())}
    />
  }
}

fn region_entries() -> List<Reach> {
  if state.festival.region is some(region) { [:region(region)] } else { [] }
}

view VenueFields(cities: [City], edit country: Text, edit city: Text) {
  live suggestions = cities
    .filter(it => it.country == @country and text_search.contains(it.name, @city))
    .map(it => Text(it.name))

  <div class="fields">
    <CountryField blank="Unknown" chosen={edit @country}/>
    <label>
      "City"
      <combobox.Combobox
        aria-label="City"
        placeholder="Unknown"
        text={@city}
        options={@suggestions}
        no_options=""
        on.input={@city = value}
        on.pick={@city = value}
      >
        view row(name) { {name} }
      </combobox.Combobox>
    </label>
  </div>
}

// A note for each of a release's regions that the festival no longer has in that form.
pub view EarlierRegions(regions: [Region]) {
  for index, region in regions key index {
    note = wording.earlier_region(region, state.festival.region) else continue
    <div class="earlier-region"><small class="muted">{note}</small></div>
  }
}
