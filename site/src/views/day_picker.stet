// A ticket for each day of the festival, which says what the film would be on that day.
import locale
import ../rules/assessment
import ../rules/days { Day }
import ../rules/film { Film }
import ../state
import ../state/edits
import ../wording

pub view DayPicker(film: Film) {
  <div class="picker">
    <p class="eyebrow muted" id="proposed-day">"Choose its day"</p>
    <div class="tickets" role="group" aria-labelledby="proposed-day">
      for day in state.festival.opens..=state.festival.closes { <Ticket film={film} day={day}/> }
    </div>
    if not state.festival.is_on(film.proposed) {
      <p class="alert warning">
        "It's proposed for {wording.day(film.proposed)}, which is outside the festival."
      </p>
    }
  </div>
}

view Ticket(film: Film, day: Day) {
  found = assessment.assess(Film { ..film, proposed: day }, state.festival, state.sections)
  date = days.date(day)

  <button
    class="plain ticket"
    aria-pressed={day == film.proposed}
    on.click={edits.propose(film.id, day)}
  >
    <strong>
      "{locale.date(date, style: :short_weekday)} {locale.date(date, style: :month_and_day)}"
    </strong>
    <span class="billed" class.none={found.billing is none}>
      if found.billing is some(level) {
        {wording.premiere_at(level, state.festival)}
      } else if found.hoped is none {
        "No premiere"
      } else {
        "In doubt"
      }
    </span>
    <span>{found.eligible.size.with_noun("section", "sections")}</span>
  </button>
}
