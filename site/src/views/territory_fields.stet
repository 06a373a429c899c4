import text_search
import widgets/combobox { Option }
import ../rules/names
import ../rules/release { Reach }
import ../rules/territory { Country }
import ../wording

pub const every_country: List<Reach> = territory.countries.map(country => Reach.country(country))

// An entry, with a label that no other in its field has.
data Choice { entry: Reach, label: Text }

// A field that takes several territories, which are picked, typed or pasted. `strays` has the
// entries that name no territory, for the form to refuse.
pub view TerritoriesField(
  id: HtmlName,
  label: Str,
  chosen: [Reach],
  offered: [Reach],
  edit strays: List<Text>,
  on.change: List<Reach>,
) {
  var search = ""
  live known = labeled(offered + chosen.filter(entry => not offered.has(entry)))
  live chips = chosen.filter_map(entry => @known.first_where(it => it.entry == entry)?.option())
  live listed = rows(@search, @known[..offered.size], @chips)

  fn choose(options: [Option]) {
    var found = List<Reach>()
    @strays.clear()
    for option in options.filter(it => it != as_typed("")) {
      match named(option.label, @known) {
        some(choice) => if not found.has(choice.entry) { found.push(choice.entry) }
        none => if not @strays.has(option.label) { @strays.push(option.label) }
      }
    }

    on.change(found)
  }

  <div class="field">
    <label for={id}>{label}</label>
    <combobox.MultiSelect
      id={id}
      allows_custom={true}
      chosen={@chips + @strays.map(stray => Option { value: stray, label: stray })}
      options={@listed}
      on.search={@search = value}
      on.change={choose(value)}
    >
      view row(option) {
        if option != as_typed(option.label) {
          {option.label}
        } else if option.label.is_blank() {
          <span class="muted">"Type a name, or choose one"</span>
        } else {
          <span class="muted">"Leave it as “{option.label}”"</span>
        }
      }
    </combobox.MultiSelect>
  </div>
}

// The list always starts on its first row, and Enter takes that. So unless the search means one
// territory that's in the list, the first row only keeps the text. `chosen` are left out of the
// list.
fn rows(search: Str, offered: [Choice], chosen: [Option]) -> List<Option> {
  found = matching(search, offered).map(it => it.option())
  if meant_by(search, offered) is some(choice) {
    option = choice.option()
    return [if chosen.has(option) { as_typed(option.label) } else { option }]
      + found.filter(it => it != option)
  }

  if found.is_empty() { [] } else { [as_typed(search.trim())] + found }
}

// Its value is no chip's, so it's always in the list.
fn as_typed(text: Str) -> Option { Option { value: "", label: text } }

fn Choice.option(self) -> Option { Option { value: @label, label: @label } }

// Other initials can be mistaken for a country's code, as Guinea-Bissau's are for Great Britain's.
const usual_initials: List<Text> = ["uk", "us", "uae"]

// Takes a whole name, the usual initials, or a name that just one city has.
fn meant_by(search: Str, offered: [Choice]) -> Choice? {
  key = names.key(search)
  if key.is_empty() { return none }
  named(search, offered)
    else only(offered.filter(it => usual_initials.has(key) and has_initials(it.entry, key)))
    else only(offered.filter(it => it.entry is :city(city) and names.key(city.name) == key))
}

fn only(found: [Choice]) -> Choice? {
  if found.size == 1 { found[0] } else { none }
}

// The region comes first, then initials, and then the shortest name.
fn matching(search: Str, offered: [Choice]) -> List<Choice> {
  if search.is_blank() { return offered }
  key = names.key(search)
  offered
    .filter(it => has_initials(it.entry, key) or text_search.contains(it.label, search.trim()))
    .sorted_by(it => (it.entry is not :region(_), not has_initials(it.entry, key), it.label.size))
}

fn has_initials(entry: Reach, key: Str) -> Bool {
  entry is :country(name)
    and name.bytes.filter(it => it is 'A'..='Z').equals_no_case_ascii(key)
    and key.size > 1
}

// A label that's the same to the letter comes first, since "? (Portugal)" has Portugal's key. A
// region's name may be all symbols, which leaves no key to go by.
fn named(name: Str, among: [Choice]) -> Choice? {
  key = names.key(name)
  among.first_where(it => it.label == name)
    else among.first_where(it => not key.is_empty() and names.key(it.label) == key)
}

// A region gives way to a country or a city that has its name, and to a region before it. That's
// how one that a release has kept is told from the one that the festival has now.
fn labeled(entries: [Reach]) -> List<Choice> {
  var choices = entries.map(entry => Choice { entry, label: plain_label(entry) })
  for at, entry in entries {
    if entry is not :region(_) { continue }
    var label = plain_label(entry)
    territories = choices.filter(it => it.entry is not :region(_))
    if label.is_blank() or named(label, territories) is not none { label.add(" (region)") }
    taken = territories + choices[..at]
    while named(label, taken) is not none { label.add(" (earlier)") }
    choices[at].label = label
  }

  choices
}

// A label has no comma, since the field would end an entry there.
fn plain_label(entry: Reach) -> Text {
  name = if entry is :city(city) {
    "{city.name} ({city.country})"
  } else {
    wording.entry_name(entry)
  }

  name.replace(",", "")
}

pub view CountriesField(
  id: HtmlName,
  label: Str,
  edit chosen: List<Country>,
  edit strays: List<Text>,
) {
  <TerritoriesField
    id={id}
    label={label}
    chosen={@chosen.map(country => Reach.country(country))}
    offered={every_country}
    strays={edit @strays}
    on.change={@chosen = value.filter_map(it => it.territory()?.country_of())}
  />
}

// `chosen` is empty for the first option, which `blank` names.
pub view CountryField(blank: Str, edit chosen: Text) {
  <label>
    "Country"
    <select value={edit @chosen}>
      <option value="">{blank}</option>
      for country in territory.countries { <option value={country}>{country}</option> }
    </select>
  </label>
}
