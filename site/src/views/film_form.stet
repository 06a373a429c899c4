import time
import unicode
import ../rules/days
import ../rules/drafts
import ../rules/film { Details, Film, Form, Minutes, Year }
import ../rules/territory { Country }
import ../state
import ../state/edits
import ./entries
import ./form_dialog { FormDialog }
import ./territory_fields { CountriesField }

// Edits the film, or adds one if that's none. `on.save` is given its id.
pub view FilmForm(film: Film?, on.save: Int, on.close) {
  var opened = film
  var id = film?.id else edits.new_id()
  var title: Text = film?.details.title else ""
  var director = film?.details.director else ""
  var kind = film?.details.form else Form.fiction
  var countries: List<Country> = film?.details.countries else []
  var strays = List<Text>()
  var minutes: Minutes? = film?.details.minutes
  var year: Year? = film?.details.year
  var proposed: time.Date? = days.date(film?.proposed else state.festival.opens)
  var problem: Text? = none

  fn save() {
    entries.refuse_strays(@strays)
    details = Details {
      title: entries.name(@title, "Give the film a title."),
      director: unicode.trim(@director),
      form: @kind,
      countries: @countries,
      minutes: @minutes,
      year: @year,
    }

    day = entries.day(@proposed, "Choose the day that you'd show it.")
    entered = Film { id: @id, details, proposed: day }
    edits.put_film(drafts.of_film(@opened, entered))
    on.save(@id)
    on.close()
  }

  <FormDialog
    title={if film is none { "New film" } else { "Film details" }}
    problem={@problem}
    on.save={save() catch mistake { @problem = mistake.message }}
    on.close={on.close()}
  >
    <label>"Title" <input autofocus value={edit @title}/></label>
    <div class="fields">
      <label>"Director" <input value={edit @director}/></label>
      <label>"Proposed date" <input type="date" value={edit @proposed}/></label>
    </div>
    <div class="fields">
      <label>
        "Form"
        <select value={edit @kind}>
          for choice in Form.all { <option value={choice.name}>{choice.label}</option> }
        </select>
      </label>
      <label>"Minutes" <input inputmode="numeric" value={edit @minutes}/></label>
      <label>"Year completed" <input inputmode="numeric" value={edit @year}/></label>
    </div>
    <CountriesField
      id="made-in"
      label="Countries of production"
      chosen={edit @countries}
      strays={edit @strays}
    />
    <small class="muted">
      "Leave out what you don't know. The film goes for review if a premiere or a section depends on it."
    </small>
  </FormDialog>
}
