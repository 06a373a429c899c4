import icons { Icon }
import locale
import router
import ../rules/assessment
import ../rules/film { Film }
import ../rules/screening { Counting, Screening }
import ../state
import ../state/edits
import ../wording
import ./concern_cards { FilmConcerns }
import ./day_picker { DayPicker }
import ./film_form { FilmForm }
import ./premiere_cards { PremiereCards }
import ./screening_form { ScreeningForm }
import ./screening_list { ScreeningList }
import ./section_verdicts { SectionVerdicts }
import ./territory_tree { TerritoryTree }
import ./timeline { Timeline }

pub view FilmScreen(id: Int?) {
  if state.films.first_where(film => id == film.id) is some(film) {
    <FilmDetail key={film.id} film={film}/>
  } else {
    <title>"No such film · First Showing"</title>
    <div class="empty">
      <p>"This film isn't in the programme."</p>
      <a class="button" href="?">"All films"</a>
    </div>
  }
}

view FilmDetail(film: Film) {
  var editing: Screening? = none
  var is_adding = false

  // The section whose way of counting is shown, or none for the festival's own.
  var section_id: Int? = none
  live section = state.sections.first_where(it => @section_id == it.id)
  live counting = @section?.counting else state.festival.counting

  <title>"{film.details.title} · First Showing"</title>
  <FilmHeader film={film}/>
  if film.screenings.is_empty() { <NoHistory on.add={@is_adding = true}/> }
  <DayPicker film={film}/>
  <FilmConcerns film={film} on.edit={@editing = value}/>
  <Premieres
    film={film}
    counting={@counting}
    section_id={@section?.id}
    on.choose={@section_id = value}
  />
  <div class="columns">
    <section class="wide">
      <ScreeningList
        film={film}
        counting={@counting}
        on.add={@is_adding = true}
        on.edit={@editing = value}
      />
    </section>
    <section>
      <header>
        <hgroup><h2>"Territories"</h2><p>"The screenings that count in each."</p></hgroup>
      </header>
      <TerritoryTree film={film} counting={@counting}/>
    </section>
  </div>
  <SectionVerdicts film={film}/>
  if @is_adding {
    <ScreeningForm key="new" film_id={film.id} screening={none} on.close={@is_adding = false}/>
  }
  if @editing is some(screening) {
    <ScreeningForm
      key={screening.id}
      film_id={film.id}
      screening={screening}
      on.close={@editing = none}
    />
  }
}

view NoHistory(on.add) {
  <div class="alert warning">
    <p>
      "All of this assumes that the film hasn't been shown or booked anywhere else. "
      <button class="link" on.click={on.add()}>"Add its first screening"</button>
    </p>
  </div>
}

view Premieres(film: Film, counting: Counting, section_id: Int?, on.choose: Int?) {
  <section>
    <header>
      <hgroup>
        <h2>"Premieres on {wording.day(film.proposed)}"</h2>
        <p>{wording.what_counts(counting)}</p>
      </hgroup>
      <select aria-label="Count showings as" value={section_id} on.change={on.choose(value)}>
        <option value="">"As the festival counts"</option>
        for choice in state.sections {
          <option value="{choice.id}">"As {choice.name} counts"</option>
        }
      </select>
    </header>
    <PremiereCards film={film} counting={counting}/>
    <Timeline film={film} counting={counting}/>
  </section>
}

view FilmHeader(film: Film) {
  live found = assessment.assess(film, state.festival, state.sections)

  <header>
    <div class="heading">
      <a class="back" href="?"><Icon name={icons.arrow_left}/>"All films"</a>
      <h1>{film.details.title}</h1>
      <p class="muted">{wording.credits(film.details)}</p>
      <p class="outcome">
        <span class="answer is-{@found.status.name}">{@found.status.label}</span>
        if not @found.eligible.is_empty() {
          " It can play in {locale.list(@found.eligible.map(section => Text(section.name)))}."
        }
      </p>
    </div>
    <FilmButtons film={film}/>
  </header>
}

view FilmButtons(film: Film) {
  var is_editing = false

  fn remove() {
    edits.remove_film(film.id, film.details.title)
    router.replace("?")
  }

  <div class="row">
    <button on.click={@is_editing = true}><Icon name={icons.pencil}/>"Edit film"</button>
    <button class="ghost" on.click={remove()}><Icon name={icons.trash}/>"Remove film"</button>
    if @is_editing {
      <FilmForm key={film.id} film={copy film} on.close={@is_editing = false}/>
    }
  </div>
}
