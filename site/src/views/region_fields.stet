// The fields for a festival's region, in its form.
import ../rules/continents
import ../rules/region { Region }
import ../rules/territory { Country }
import ./entries
import ./territory_fields { CountriesField }

const own = "own"

pub data RegionEntry {
  is_wanted: Bool = false,
  name: Text = "",
  countries: List<Country> = [],
  strays: List<Text> = [],
}

pub fn entry_for(chosen: Region?) -> RegionEntry {
  region = chosen else return RegionEntry {}
  RegionEntry { is_wanted: true, name: region.name, countries: region.countries.keys() }
}

pub fn RegionEntry.region(self) -> Region? {
  if not @is_wanted { return none }
  entries.refuse_strays(@strays)
  Region { name: entries.name(@name, "Give the region a name."), countries: Set.of(@countries) }
}

// What the menu shows. A continent that has been edited is the festival's own, so that choosing it
// again puts it back.
fn RegionEntry.choice(self) -> Text {
  if not @is_wanted { return "" }
  is_continent = continents.all.any(it => it.name == @name and it.countries == Set.of(@countries))
  if is_continent and @strays.is_empty() { @name } else { own }
}

fn entry_after(choice: Str) -> RegionEntry {
  if choice == own { return RegionEntry { is_wanted: true } }
  entry_for(continents.all.first_where(it => it.name == choice))
}

pub view RegionFields(edit entry: RegionEntry) {
  <div class="fields">
    <label>
      "Region"
      <select value={@entry.choice()} on.change={@entry = entry_after(value)}>
        <option value="">"None"</option>
        for continent in continents.all key continent.name {
          <option value={continent.name}>{continent.name}</option>
        }
        <option value={own}>"Your own"</option>
      </select>
    </label>
    if @entry.is_wanted {
      <label>"Region name" <input value={edit @entry.name}/></label>
    }
  </div>
  if @entry.is_wanted {
    <CountriesField
      id="region-countries"
      label="Countries in the region"
      chosen={edit @entry.countries}
      strays={edit @entry.strays}
    />
    if not @entry.countries.is_empty() {
      <button type="button" class="link" on.click={@entry.countries.clear()}>
        "Clear the countries"
      </button>
    }
  }
}
