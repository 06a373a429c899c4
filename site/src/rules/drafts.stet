// What a film's or a screening's form hands in when it's saved.
import ./film { Film }

// Another tab may have changed or removed the record since the form was opened, so what saving does
// depends on which of these it is.
pub type Draft<T> = new(T) | untouched(T) | changed(opened: T, entered: T)

// `opened` is what the form started with, which is none for a new record.
pub fn of<T: Equal + Copy>(opened: T?, entered: T) -> Draft<T> {
  claim match result {
    :new(kept) => opened is none and identical(kept, entered)
    :untouched(kept) => opened == entered and identical(kept, entered)
    :changed(before, after) =>
      opened != entered and identical(opened, some(before)) and identical(after, entered)
  }

  before = opened else return :new(entered)
  if before == entered { :untouched(entered) } else { :changed(before, entered) }
}

// A film's form has fields for just its details and its day, so only those are compared.
pub fn of_film(opened: Film?, entered: Film) -> Draft<Film> {
  spec is_untouched = opened?.details == entered.details and opened?.proposed == entered.proposed
  claim identical(result.entered(), entered)
  claim match result {
    :new(_) => opened is none
    :untouched(_) => is_untouched
    :changed(before, _) =>
      not is_untouched and opened?.details == before.details and opened?.proposed == before.proposed
  }

  of(opened.map(it => Film { ..entered, details: it.details, proposed: it.proposed }), entered)
}

pub fn Draft.entered(self) -> read T {
  match self {
    :new(entered) | :untouched(entered) | :changed(_, entered) => entered
  }
}

// For a form in which something was entered beside the record's own fields.
pub fn Draft.touched<T: Copy>(self) -> Draft<T> {
  if self is :untouched(entered) { :changed(entered, entered) } else { self }
}

// Saves it among rows whose `id` tells them apart. `merge` is given the saved row, the opened one
// and the entered one.
pub fn Draft.put_in<T: Copy + Owned>(
  self,
  edit rows: List<T>,
  id: fn(T) -> Int,
  merge: fn(T, T, T) -> T,
) {
  found = rows.find_where(row => id(row) == id(@entered()))
  match (self, found) {
    (:new(entered), none) => rows.push(entered)

    // It's already there, so this form has been saved before.
    (:new(_), some(_)) => {}

    // This takes back nothing that another tab has done, even if that removed the row.
    (:untouched(_), _) => {}
    (:changed(opened, entered), some(at)) => rows[at] = merge(rows[at], opened, entered)

    // Another tab has removed the row, and it comes back so that the change isn't lost.
    (:changed(_, entered), none) => rows.push(entered)
  }
}
