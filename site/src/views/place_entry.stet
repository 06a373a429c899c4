// What the fields for a screening's place hold. Each kind keeps its entries while another is
// chosen.
import ../rules/names
import ../rules/release { Block, Reach, Reached }
import ../rules/screening { Place }
import ../rules/territory { City, Country, Territory }
import ./entries { Mistake }

pub table Kind  | label: Str {
  venue         | "At a venue"
  online_in     | "Online, in some territories"
  online_except | "Online, worldwide"
}

// `country` is empty if it isn't known.
pub data PlaceEntry {
  kind: Kind = :venue,
  country: Text = "",
  city: Text = "",
  reached: List<Reach> = [],
  blocked: List<Block> = [],
  strays: List<Text> = [],
}

pub fn of(place: Place) -> PlaceEntry {
  match place {
    :venue(:world) => PlaceEntry {}
    :venue(:country(country)) => PlaceEntry { country }
    :venue(:city(city)) => PlaceEntry { country: city.country, city: city.name }
    :online_in(_) => PlaceEntry { kind: :online_in, reached: place.entries() }
    :online_except(_) => PlaceEntry {
      kind: :online_except,
      blocked: place.entries().filter_map(it => it.as_block()),
    }
  }
}

pub fn PlaceEntry.place(self) -> Place {
  if @kind != :venue { entries.refuse_strays(@strays) }
  match @kind {
    :venue => :venue(@venue())
    :online_in => :online_in(Reached.of(@reached)
      else fail Mistake { message: "Choose the territories that it reached." })
    :online_except => :online_except(@blocked)
  }
}

fn PlaceEntry.venue(self) -> Territory {
  match (Country.of(@country), names.read(@city)) {
    (some(country), some(name)) => :city(City { name, country })
    (some(country), none) => :country(country)
    (none, some(name)) => fail Mistake { message: "Choose the country that {name} is in." }
    (none, none) => :world
  }
}
