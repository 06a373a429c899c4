import text_search
import widgets/combobox { Option }
import ../rules/names
import ../rules/territory { Country, Territory }
import ../wording

// A field that takes several territories, which are picked, typed or pasted. `strays` has the
// entries that name no territory, for the form to refuse.
pub view TerritoriesField(
  id: HtmlName,
  label: Str,
  chosen: [Territory],
  offered: [Territory],
  edit strays: List<Text>,
  on.change: List<Territory>,
) {
  var search = ""
  live matches = matching(@search, offered)

  fn choose(options: [Option]) {
    known = chosen + offered
    var found = List<Territory>()
    @strays.clear()
    for option in options {
      match named(option.label, known) {
        some(territory) => if not found.has(territory) { found.push(territory) }
        none => @strays.push(option.label)
      }
    }

    on.change(found)
  }

  <div class="field">
    <label for={id}>{label}</label>
    <combobox.MultiSelect
      id={id}
      allows_custom={true}
      chosen={chosen.map(option_for) + @strays.map(stray => Option { value: stray, label: stray })}
      options={@matches}
      on.search={@search = value}
      on.change={choose(value)}
    />
  </div>
}

// Enter picks the first match. So initials come first and then the shortest name, or "UK" would
// pick Ukraine, and "Oman" Romania.
fn matching(search: Str, offered: [Territory]) -> List<Option> {
  if search.is_blank() { return offered.map(option_for) }
  key = names.key(search)
  offered
    .filter(
      it => has_initials(it, key) or text_search.contains(option_for(it).label, search.trim())
    )
    .sorted_by(it => (not has_initials(it, key), option_for(it).label.size))
    .map(option_for)
}

fn has_initials(territory: Territory, key: Str) -> Bool {
  territory is :country(name)
    and name.bytes.filter(it => it is 'A'..='Z').equals_no_case_ascii(key)
    and key.size > 1
}

fn named(name: Str, among: [Territory]) -> Territory? {
  key = names.key(name)
  among.first_where(territory => names.key(option_for(territory).label) == key)
}

// A label has no comma, since the field would end an entry there.
fn option_for(territory: Territory) -> Option {
  name = if territory is :city(city) {
    "{city.name} ({city.country})".replace(",", "")
  } else {
    wording.name_of(territory)
  }

  Option { value: name, label: name }
}

pub view CountriesField(
  id: HtmlName,
  label: Str,
  edit chosen: List<Country>,
  edit strays: List<Text>,
) {
  <TerritoriesField
    id={id}
    label={label}
    chosen={territory.of_countries(@chosen)}
    offered={territory.of_countries(territory.countries)}
    strays={edit @strays}
    on.change={@chosen = value.filter_map(it => it.country_of())}
  />
}

// `chosen` is empty for the first option, which `blank` names.
pub view CountryField(blank: Str, edit chosen: Text) {
  <label>
    "Country"
    <select value={edit @chosen}>
      <option value="">{blank}</option>
      for country in territory.countries { <option value={country}>{country}</option> }
    </select>
  </label>
}
