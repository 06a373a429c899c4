// Places and records that the rules' tests share.
import ./days { Day }
import ./screening { Place, Screening }
import ./territory { City }

pub const porto = City { name: "Porto", country: "Portugal" }
pub const lisbon = City { name: "Lisbon", country: "Portugal" }
pub const paris = City { name: "Paris", country: "France" }

pub fn shown(place: Place, day: Day?) -> Screening { Screening { id: 0, day, place } }

pub fn shown_in(city: City, day: Day?) -> Screening { shown(:venue(:city(city)), day) }
