import text_search
import widgets/combobox { Option }
import ../rules/territory { Country, Territory }
import ../wording

// A field that takes several territories, which are found by typing.
pub view TerritoriesField(
  id: HtmlName,
  label: Str,
  chosen: [Territory],
  offered: [Territory],
  on.change: List<Territory>,
) {
  var search = ""

  // The shortest match comes first, so that Enter after "Oman" doesn't pick Romania.
  live matches = offered.map(option_for)
    .filter(option => text_search.contains(option.label, @search.trim()))
    .sorted_by(option => if @search.is_blank() { 0 } else { option.label.size })

  fn choose(options: [Option]) {
    known = chosen + offered
    on.change(options.filter_map(option => known.first_where(it => option_for(it) == option)))
  }

  <div class="field">
    <label for={id}>{label}</label>
    <combobox.MultiSelect
      id={id}
      chosen={chosen.map(option_for)}
      options={@matches}
      on.search={@search = value}
      on.change={choose(value)}
    />
  </div>
}

fn option_for(territory: Territory) -> Option {
  name = wording.full_name_of(territory)
  Option { value: name, label: name }
}

pub view CountriesField(id: HtmlName, label: Str, edit chosen: List<Country>) {
  <TerritoriesField
    id={id}
    label={label}
    chosen={territory.of_countries(@chosen)}
    offered={territory.of_countries(territory.countries)}
    on.change={@chosen = value.filter_map(it => it.country_of())}
  />
}

// `chosen` is empty for the first option, which `blank` names.
pub view CountryField(blank: Str, edit chosen: Text) {
  <label>
    "Country"
    <select value={edit @chosen}>
      <option value="">{blank}</option>
      for country in territory.countries { <option value={country}>{country}</option> }
    </select>
  </label>
}
