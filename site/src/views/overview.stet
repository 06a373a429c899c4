import icons { Icon }
import router
import ../sample
import ../state
import ../wording
import ./concern_cards { AllConcerns }
import ./film_form { FilmForm }
import ./film_rows { FilmRow }
import ./film_table { FilmTable }

pub view Overview() {
  var is_adding = false
  live rows = state.films.map(film => film_rows.row_for(film, state.festival, state.sections))

  <title>"{state.festival.name} · First Showing"</title>
  <Marquee rows={@rows}/>
  <AllConcerns/>
  <section>
    <header>
      <h2>"Films"</h2>
      <button class="primary" on.click={@is_adding = true}>
        <Icon name={icons.plus}/>"Add film"
      </button>
    </header>
    <FilmTable rows={@rows}/>
  </section>
  if @is_adding {
    <FilmForm
      key="new"
      film={none}
      on.close={@is_adding = false}
      on.save={router.push("?film={value}")}
    />
  }
}

view Marquee(rows: [FilmRow]) {
  festival = state.festival

  <div class="marquee">
    <div>
      <p class="eyebrow">
        "{festival.host.name}, {festival.host.country} · "
        <span>"{wording.day(festival.opens)} to {wording.day(festival.closes)}"</span>
      </p>
      <h1>{festival.name}</h1>
      <p>"Which premiere can you promise, in which section, and until when?"</p>
      if festival.name == sample.festival_name {
        <p class="sample">
          "This is an invented sample. " <a href="?screen=festival">"Set up your own festival"</a>
        </p>
      }
    </div>
    <dl>
      <div><dt>"Eligible"</dt><dd>"{rows.count(row => row.status == :eligible)}"</dd></div>
      <div><dt>"To review"</dt><dd>"{rows.count(row => row.status == :review)}"</dd></div>
      <div><dt>"No section"</dt><dd>"{rows.count(row => row.status == :ineligible)}"</dd></div>
    </dl>
  </div>
}
