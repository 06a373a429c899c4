import time
import unicode
import ../rules/answers { Meaning, Question }
import ../rules/days
import ../rules/screening { Place, Screening }
import ../state/edits
import ./city_questions { PlaceQuestions }
import ./entries
import ./form_dialog { FormDialog }
import ./place_entry
import ./place_fields { EarlierRegions, PlaceFields }

// `screening` is as it was when the form was opened.
pub view ScreeningForm(film_id: Int, screening: Screening, is_new: Bool, on.close) {
  var name = screening.event
  var date: time.Date? = screening.day.map(day => days.date(day))
  var entry = place_entry.of(screening.place)
  var is_private = screening.is_private
  var is_unfinished = screening.is_unfinished
  var given = Map<Question, Meaning>()
  var problem: Text? = none
  live place: Place? = some(@entry.place()) catch _ { none }

  fn save() {
    entered = Screening {
      id: screening.id,
      event: unicode.trim(@name),
      day: entries.optional_day(@date),
      place: @entry.place(),
      is_private: @is_private,
      is_unfinished: @is_unfinished,
    }

    edits.put_screening(film_id, if is_new { none } else { as_entered(screening) }, entered, @given)
    on.close()
  }

  <FormDialog
    title="Past or planned screening"
    problem={@problem}
    on.save={save() catch mistake { @problem = mistake.message }}
    on.close={on.close()}
  >
    <div class="fields">
      <label>"Event or platform" <input autofocus value={edit @name}/></label>
      <label>
        if @entry.kind == :venue { "Date" } else { "First day online" }
        <input type="date" value={edit @date}/>
        <small>"Leave it blank if it isn't known."</small>
      </label>
    </div>
    <PlaceFields entry={edit @entry}/>
    if @place is some(place) {
      <EarlierRegions regions={place.regions()}/>
      <PlaceQuestions place={place} given={edit @given}/>
    }
    <label><input type="checkbox" checked={edit @is_private}/>"Private, by invitation only"</label>
    <label>
      <input type="checkbox" checked={edit @is_unfinished}/>"Unfinished, a work in progress"
    </label>
  </FormDialog>
}

// What the form gives back if it's untouched. A backup may have space round a name, which it trims.
fn as_entered(screening: Screening) -> Screening {
  Screening {
    ..screening,
    event: unicode.trim(screening.event),
    place: place_entry.of(screening.place).place(),
  }
}
