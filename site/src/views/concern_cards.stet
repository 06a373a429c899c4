// The bookings to move and the facts to find, for one film or for them all.
import icons { Icon }
import ../rules/concerns { Concern, Stake }
import ../rules/film { Film }
import ../rules/screening { Screening }
import ../state
import ../state/edits
import ../wording
import ./city_questions { AnswerButtons }

const shown_at_first = 3

fn concerns_of(film: Film) -> List<Concern> {
  concerns.find(film, state.festival, state.sections, state.today)
}

pub view FilmConcerns(film: Film, on.edit: Screening) {
  found = concerns_of(film)

  if found.is_empty() { return }
  <div class="concerns">
    for index, concern in found key index {
      <ConcernCard concern={concern}>
        <Explanation concern={concern} film={film}/>
        if concern is :clash(screening, _) | :vague(screening, _) | :unanswered(_, screening, _) {
          <button class="link" on.click={on.edit(screening)}>"Update this screening"</button>
        }
      </ConcernCard>
    }
  </div>
}

pub view AllConcerns() {
  var shows_all = false
  live found = state.films
    .sorted_by(film => film.proposed)
    .flat_map(film => concerns_of(film).map(concern => (film, concern)))

  if @found.is_empty() { return }
  <div class="concerns">
    for index, (film, concern) in @found if @shows_all or index < shown_at_first key index {
      <ConcernCard concern={concern}>
        <h3><a href="?film={film.id}">{film.details.title}</a></h3>
        <Explanation concern={concern} film={film}/>
      </ConcernCard>
    }
  </div>
  if @found.size > shown_at_first {
    <button class="link more" on.click={@shows_all = not @shows_all}>
      if @shows_all { "Show fewer" } else { "Show all {@found.size} things to chase" }
    </button>
  }
}

view ConcernCard(concern: Concern, children: view()) {
  is_clash = concern is :clash(_, _)

  <article class="concern" class.is-spoils={is_clash} class.is-review={not is_clash}>
    <div class="eyebrow">
      if is_clash {
        <Icon name={icons.calendar_x}/>"Booking clash"
      } else {
        <Icon name={icons.circle_question_mark}/>"To review"
      }
    </div>
    children()
  </article>
}

view Explanation(concern: Concern, film: Film) {
  <p>{explain(concern, film)}</p>
  if concern is :unanswered(question, _, _) {
    // The key keeps a double click from answering the next card, which takes this one's place.
    <div key={question.name} class="row" role="group" aria-label={wording.question(question)}>
      <AnswerButtons question={question} on.answer={edits.answer(question, value)}/>
    </div>
  }
}

fn explain(concern: Concern, film: Film) -> Text {
  match concern {
    :clash(booking, stake) =>
      "{wording.summary(booking)} would spoil {name_of(stake)}. {way_round(booking, film)}"
    :vague(screening, stake) =>
      "{wording.summary(screening)} may spoil {name_of(stake)}. Find its {wanted_of(screening)}."
    :unanswered(question, screening, stake) =>
      "{wording.summary(screening)} may spoil {name_of(stake)}. {wording.question(question)}"
    :missing(:countries) if concerns.billing_needs_countries(film, state.festival) => "The International premiere depends on the film's countries of production, which aren't known."
    :missing(fact) => "A section depends on the film's {fact.label}, which isn't known."
  }
}

fn wanted_of(screening: Screening) -> Text {
  if screening.day is none { return "date" }
  if screening.place == :venue(:world) { "country" } else { "city" }
}

fn name_of(stake: Stake) -> Text {
  name = "the {wording.premiere_at(stake.premiere.area.level(), state.festival)}"
  if stake.section is some(section) { "{name} that {section} asks for" } else { name }
}

fn way_round(booking: Screening, film: Film) -> Text {
  can_go_first = booking.day is some(day) and state.festival.has_day_left_before(day, state.today)
  ask = "Ask to move it past {wording.day(film.proposed)}"
  if can_go_first { "{ask}, or show the film before it." } else { "{ask}." }
}
