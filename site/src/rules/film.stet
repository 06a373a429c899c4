import ./days { Day }
import ./names { Name }
import ./screening { Screening }
import ./territory { Country }

pub table Form | label: Str     | noun: Str {
  fiction      | "Fiction"      | "a fiction film"
  documentary  | "Documentary"  | "a documentary"
  animation    | "Animation"    | "an animated film"
  experimental | "Experimental" | "an experimental film"
}

pub type Minutes = Int where it >= 1, "Enter a running time of 1 minute or more."
pub type Year = Int where 1880 <= it <= 9999, "Enter a year in four digits, from 1880 on."

// What a submission form says about a film. A fact that's none or empty isn't known yet.
pub data Details {
  title: Name,
  director: Text = "",
  form: Form = :fiction,
  countries: List<Country> = [],
  minutes: Minutes? = none,
  year: Year? = none,
}

// `screenings` has every showing but the festival's own, which is on the `proposed` day.
pub data Film { key id: Int, details: Details, proposed: Day, screenings: List<Screening> = [] }

// The screenings in order, which is how the page numbers them.
pub fn Film.history(self) -> List<Screening> {
  @screenings.sorted_by(screening => screening.order())
}
