// Places, dates and records that the rules' tests share.
import ./territory { City }

pub const porto = City { name: "Porto", country: "Portugal" }
pub const lisbon = City { name: "Lisbon", country: "Portugal" }
pub const paris = City { name: "Paris", country: "France" }
