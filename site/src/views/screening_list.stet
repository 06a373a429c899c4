import icons { Icon }
import ../rules/film { Film }
import ../rules/premiere { Effect }
import ../rules/screening { Counting, Screening }
import ../rules/territory { Level }
import ../state
import ../state/edits
import ../wording
import ./place_fields { EarlierRegions }

pub view ScreeningList(film: Film, counting: Counting, on.add, on.edit: Screening) {
  <header>
    <hgroup><h2>"Screenings"</h2><p>"Every showing but the festival's own."</p></hgroup>
    <button class="primary" on.click={on.add()}><Icon name={icons.plus}/>"Add screening"</button>
  </header>
  if film.screenings.is_empty() {
    <p class="empty">"No screenings are on record."</p>
  }
  <ul tabindex="-1" aria-label="Screenings">
    for index, screening in film.history() {
      <li class="screening">
        <span
          class="pin"
          class.unsure={screening.day is none}
          class.uncounted={not counting.counts(screening)}
        >
          "{index + 1}"
        </span>
        <Description screening={screening}/>
        <Effects screening={screening} film={film} counting={counting}/>
        <RowButtons film_id={film.id} screening={screening} on.edit={on.edit(screening)}/>
      </li>
    }
  </ul>
}

view RowButtons(film_id: Int, screening: Screening, on.edit) {
  name = wording.event(screening)

  <div class="buttons">
    <button class="ghost icon" aria-label="Edit {name}" data-tip="Edit" on.click={on.edit()}>
      <Icon name={icons.pencil}/>
    </button>
    <button
      class="ghost icon"
      aria-label="Remove {name}"
      data-tip="Remove"
      on.click={edits.remove_screening(film_id, screening.id, name)}
    >
      <Icon name={icons.trash}/>
    </button>
  </div>
}

view Description(screening: Screening) {
  <div class="description">
    <div>
      <strong>{wording.event(screening)}</strong>
      if screening.is_private { " " <span class="badge">"Private"</span> }
      if screening.is_unfinished { " " <span class="badge">"Unfinished"</span> }
    </div>
    <small class="muted">
      match screening.day {
        none => "Undated"
        some(day) if screening.is_past(state.today) => "Shown {wording.day(day)}"
        some(day) => "Booked for {wording.day(day)}"
      }
      " · {wording.place(screening.place)}"
    </small>

    // Without this, "except Europe" could spoil the Europe premiere for no reason that shows.
    <EarlierRegions
      regions={screening.place.regions().filter(it => it.name == state.festival.region?.name)}
    />
  </div>
}

view Effects(screening: Screening, film: Film, counting: Counting) {
  fn premieres(effect: Effect) -> Text {
    Level.all
      .filter_map(level => state.festival.premiere(level, counting, film))
      .filter(premiere => premiere.effect_of(screening, film.proposed) == effect)
      .map(premiere => state.festival.name_at(premiere.area.level()))
      .join(", ")
  }

  (spoiled, threatened) = (premieres(:spoils), premieres(:may_spoil))

  <div class="effects">
    if not spoiled.is_empty() { <div class="answer is-spoils">"Spoils {spoiled}"</div> }
    if not threatened.is_empty() {
      <div class="answer is-may_spoil">"May spoil {threatened}"</div>
    }
    if spoiled.is_empty() and threatened.is_empty() {
      <div class="answer is-harmless">
        if counting.counts(screening) { "Comes after" } else { "Not counted" }
      </div>
    }
  </div>
}
