import locale
import time
import ../rules/days
import ../rules/festival { Festival }
import ../rules/names
import ../rules/programme { RegionNeeded }
import ../rules/region { Misfit }
import ../rules/territory { City, Country }
import ../state
import ../state/edits
import ./counting_switches { CountingSwitches }
import ./entries { Mistake }
import ./form_dialog { FormDialog }
import ./region_fields { RegionFields }
import ./territory_fields { CountryField }

// Edits `current`, or sets up a new festival if that's none.
pub view FestivalForm(current: Festival?, on.save, on.close) {
  var name: Text = current?.name else ""
  var country: Text = current?.host.country else ""
  var city: Text = current?.host.name else ""
  var region_entry = region_fields.entry_for(current?.region)
  var first_date: time.Date? = current.map(it => days.date(it.opens))
  var last_date: time.Date? = current.map(it => days.date(it.closes))
  var counting = state.festival.counting
  var problem: Text? = none

  fn save() {
    title = entries.name(@name, "Give the festival a name.")
    host = City {
      name: entries.name(@city, "Enter its city."),
      country: Country.of(@country) else fail Mistake { message: "Choose its country." },
    }

    opens = entries.day(@first_date, "Enter its opening day.")
    closes = entries.day(@last_date, "Enter its closing day.")
    if closes < opens { fail Mistake { message: "It can't close before it opens." } }
    if closes >= opens + festival.max_days {
      fail Mistake { message: "It can't last more than a year." }
    }

    region = @region_entry.region()
    if region is some(chosen) {
      chosen.check_for(host) catch misfit { fail Mistake { message: explain(misfit) } }
    }

    store(current, Festival { name: title, host, opens, closes, counting: @counting, region })
    on.save()
    on.close()
  }

  <FormDialog
    title={if current is none { "New festival" } else { "Festival details" }}
    problem={@problem}
    on.save={save() catch mistake { @problem = mistake.message }}
    on.close={on.close()}
  >
    <label>"Name" <input autofocus value={edit @name}/></label>
    <div class="fields">
      <CountryField blank="Choose…" chosen={edit @country}/>
      <label>"City" <input value={edit @city}/></label>
    </div>
    if (names.read(@city), Country.of(@country)) is (some(typed), some(chosen)) {
      <MoveNote to={City { name: typed, country: chosen }} keeps_films={current is not none}/>
    }
    <div class="fields">
      <label>"Opens" <input type="date" value={edit @first_date}/></label>
      <label>"Closes" <input type="date" value={edit @last_date}/></label>
    </div>
    <RegionFields entry={edit @region_entry}/>
    <CountingSwitches
      legend="These count when a film is billed as a premiere"
      counting={@counting}
      on.change={@counting = value}
    />
    if current is none and not state.films.is_empty() {
      <p class="alert warning">
        "This removes the {state.films.size.with_noun("film", "films")} here now, and keeps the sections."
      </p>
    }
  </FormDialog>
}

// The rules are checked against what's saved now, which another tab may have changed.
fn store(current: Festival?, entered: Festival) {
  {
    if current is some(opened) {
      edits.put_festival(opened, entered)
    } else {
      edits.start_festival(entered)
    }
  } catch refusal {
    message = match refusal {
      Misfit(misfit) =>
        "Another tab has changed the festival. {explain(misfit)} Cancel, and open this form again."
      RegionNeeded(needed) => "A regional premiere is asked for by {locale.list(needed.sections.map(it => Text(it)))}. Choose a region, or first change that under Sections."
    }

    fail Mistake { message }
  }
}

fn explain(misfit: Misfit) -> Text {
  match misfit {
    :lacks_host(region, host) => "{region} has to include {host}, where the festival is."
    :name_taken(name) =>
      "Another premiere is called “{name}”, so the region needs a different name."
  }
}

view MoveNote(to: City, keeps_films: Bool) {
  from = state.festival.host
  dropped = state.festival.answers.all().size

  if to.is_same(from) { return }
  if keeps_films and to.country == from.country {
    <small class="muted">"The page will ask whether “{from.name}” is {to.label()}."</small>
  }
  if dropped > 0 {
    <small class="muted">
      "This drops {dropped.with_noun("answer", "answers")} about city names."
    </small>
  }
}
