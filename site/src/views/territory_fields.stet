import text_search
import widgets/combobox { Option }
import ../rules/names
import ../rules/release { Reach }
import ../rules/territory { Country }
import ../wording

pub const every_country: List<Reach> = territory.countries.map(country => Reach.country(country))

// A field that takes several territories, which are picked, typed or pasted. `strays` has the
// entries that name no territory, for the form to refuse.
pub view TerritoriesField(
  id: HtmlName,
  label: Str,
  chosen: [Reach],
  offered: [Reach],
  edit strays: List<Text>,
  on.change: List<Reach>,
) {
  var search = ""
  live listed = rows(@search, offered, chosen)

  fn choose(options: [Option]) {
    known = offered + chosen
    var found = List<Reach>()
    @strays.clear()
    for option in options.filter(it => it != as_typed("")) {
      match named(option.label, known) {
        some(territory) => if not found.has(territory) { found.push(territory) }
        none => if not @strays.has(option.label) { @strays.push(option.label) }
      }
    }

    on.change(found)
  }

  <div class="field">
    <label for={id}>{label}</label>
    <combobox.MultiSelect
      id={id}
      allows_custom={true}
      chosen={chosen.map(option_for) + @strays.map(stray => Option { value: stray, label: stray })}
      options={@listed}
      on.search={@search = value}
      on.change={choose(value)}
    >
      view row(option) {
        if option != as_typed(option.label) {
          {option.label}
        } else if option.label.is_blank() {
          <span class="muted">"Type a name, or choose one"</span>
        } else {
          <span class="muted">"Leave it as “{option.label}”"</span>
        }
      }
    </combobox.MultiSelect>
  </div>
}

// The list always starts on its first row, and Enter takes that. So unless the search means one
// territory that's in the list, the first row only keeps the text. `chosen` are left out of the
// list.
fn rows(search: Str, offered: [Reach], chosen: [Reach]) -> List<Option> {
  found = matching(search, offered)
  if meant_by(search, offered) is some(territory) {
    option = option_for(territory)
    is_listed = not chosen.any(it => option_for(it) == option)
    return [if is_listed { option } else { as_typed(option.label) }]
      + found.filter(it => it != option)
  }

  if found.is_empty() { [] } else { [as_typed(search.trim())] + found }
}

// Its value is no chip's, so it's always in the list.
fn as_typed(text: Str) -> Option { Option { value: "", label: text } }

// Other initials can be mistaken for a country's code, as Guinea-Bissau's are for Great Britain's.
const usual_initials: List<Text> = ["uk", "us", "uae"]

// Takes a whole name, the usual initials, or a name that just one city has.
fn meant_by(search: Str, offered: [Reach]) -> Reach? {
  key = names.key(search)
  if key.is_empty() { return none }
  named(search, offered)
    else only(offered.filter(it => usual_initials.has(key) and has_initials(it, key)))
    else only(offered.filter(it => it is :city(city) and names.key(city.name) == key))
}

fn only(found: [Reach]) -> Reach? {
  if found.size == 1 { found[0] } else { none }
}

// Initials come first, and then the shortest name.
fn matching(search: Str, offered: [Reach]) -> List<Option> {
  if search.is_blank() { return offered.map(option_for) }
  key = names.key(search)
  offered
    .filter(
      it => has_initials(it, key) or text_search.contains(option_for(it).label, search.trim())
    )
    .sorted_by(it => (not has_initials(it, key), option_for(it).label.size))
    .map(option_for)
}

fn has_initials(territory: Reach, key: Str) -> Bool {
  territory is :country(name)
    and name.bytes.filter(it => it is 'A'..='Z').equals_no_case_ascii(key)
    and key.size > 1
}

// A label that's the same to the letter comes first, since "? (Portugal)" has Portugal's key.
fn named(name: Str, among: [Reach]) -> Reach? {
  key = names.key(name)
  among.first_where(territory => option_for(territory).label == name)
    else among.first_where(territory => names.key(option_for(territory).label) == key)
}

// A label has no comma, since the field would end an entry there.
fn option_for(territory: Reach) -> Option {
  name = if territory is :city(city) {
    "{city.name} ({city.country})".replace(",", "")
  } else {
    wording.entry_name(territory)
  }

  Option { value: name, label: name }
}

pub view CountriesField(
  id: HtmlName,
  label: Str,
  edit chosen: List<Country>,
  edit strays: List<Text>,
) {
  <TerritoriesField
    id={id}
    label={label}
    chosen={@chosen.map(country => Reach.country(country))}
    offered={every_country}
    strays={edit @strays}
    on.change={@chosen = value.filter_map(it => it.territory()?.country_of())}
  />
}

// `chosen` is empty for the first option, which `blank` names.
pub view CountryField(blank: Str, edit chosen: Text) {
  <label>
    "Country"
    <select value={edit @chosen}>
      <option value="">{blank}</option>
      for country in territory.countries { <option value={country}>{country}</option> }
    </select>
  </label>
}
