// How a place is saved. One that names no region is written just as it was before any could.
import ./release { Block, Reached }
import ./screening { Place }
import ./territory { Country, Territory }

pub type SavedPlace =
  | venue(Territory)
  | online_in(Reached)
  | online_except(List<Country>)
  | online_except_region(List<Block>)

pub fn of(place: Place) -> SavedPlace {
  match place {
    :venue(territory) => :venue(territory)
    :online_in(reached) => :online_in(reached)
    :online_except(blocked) if blocked.any(it => it is :region(_)) => :online_except_region(blocked)
    :online_except(blocked) =>
      :online_except(blocked.filter_map(it => if it is :country(country) { country } else { none }))
  }
}

pub fn SavedPlace.place(self) -> Place {
  match self {
    :venue(territory) => :venue(territory)
    :online_in(reached) => :online_in(reached)
    :online_except(countries) => :online_except(countries.map(country => Block.country(country)))
    :online_except_region(blocked) => :online_except(blocked)
  }
}

pub proof fn a_place_reads_back(place: Place) { claim of(place).place() == place }

// A list of countries that was saved earlier blocks just those, and is saved as it was.
pub proof fn an_old_list_keeps_its_meaning(countries: List<Country>, country: Country) {
  spec read = SavedPlace.online_except(countries).place()
  claim read is :online_except(blocked)
    and release.is_blocked(country, blocked) == countries.has(country)
  claim of(read) == :online_except(countries)
}
