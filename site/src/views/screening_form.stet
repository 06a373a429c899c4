import time
import unicode
import ../rules/answers { Meaning, Question }
import ../rules/days
import ../rules/drafts
import ../rules/screening { Place, Screening }
import ../state/edits
import ./city_questions { PlaceQuestions }
import ./entries
import ./form_dialog { FormDialog }
import ./place_entry { PlaceEntry }
import ./place_fields { EarlierRegions, PlaceFields }

// What the form's fields hold. They start so for a new screening.
data Fields {
  event: Text = "",
  date: time.Date? = none,
  place: PlaceEntry = PlaceEntry {},
  is_private: Bool = false,
  is_unfinished: Bool = false,
}

fn fields_for(screening: Screening) -> Fields {
  Fields {
    event: screening.event,
    date: screening.day.map(day => days.date(day)),
    place: place_entry.of(screening.place),
    is_private: screening.is_private,
    is_unfinished: screening.is_unfinished,
  }
}

fn Fields.screening(self, id: Int) -> Screening {
  Screening {
    id,
    event: unicode.trim(@event),
    day: entries.optional_day(@date),
    place: @place.place(),
    is_private: @is_private,
    is_unfinished: @is_unfinished,
  }
}

// Edits the screening, or adds one if that's none.
pub view ScreeningForm(film_id: Int, screening: Screening?, on.close) {
  var opened = screening.map(fields_for)
  var id = screening?.id else edits.new_id()
  var fields = @opened else Fields {}
  var given = Map<Question, Meaning>()
  var problem: Text? = none
  live place: Place? = some(@fields.place.place()) catch _ { none }

  // The fields are read in the same way before and after, so that tidying what a backup had, such
  // as the space round a name, isn't taken for a change.
  fn save() {
    draft = drafts.of(@opened.map(it => it.screening(@id)), @fields.screening(@id))
    edits.put_screening(film_id, draft, @given)
    on.close()
  }

  <FormDialog
    title="Past or planned screening"
    problem={@problem}
    on.save={save() catch mistake { @problem = mistake.message }}
    on.close={on.close()}
  >
    <div class="fields">
      <label>"Event or platform" <input autofocus value={edit @fields.event}/></label>
      <label>
        if @fields.place.kind == :venue { "Date" } else { "First day online" }
        <input type="date" value={edit @fields.date}/>
        <small>"Leave it blank if it isn't known."</small>
      </label>
    </div>
    <PlaceFields entry={edit @fields.place}/>
    if @place is some(place) {
      <EarlierRegions regions={place.regions()}/>
      <PlaceQuestions place={place} given={edit @given}/>
    }
    <label>
      <input type="checkbox" checked={edit @fields.is_private}/>"Private, by invitation only"
    </label>
    <label>
      <input type="checkbox" checked={edit @fields.is_unfinished}/>"Unfinished, a work in progress"
    </label>
  </FormDialog>
}
