// Asks whether a name in the host's country is the host city.
import ../rules/answers { Meaning, Question }
import ../rules/atlas
import ../rules/names
import ../rules/screening { Place }
import ../state
import ../state/edits
import ../wording

pub view CityNames() {
  host = state.festival.as_host()
  questions = atlas.questions(state.films.flat_map(film => film.screenings), host)

  <section>
    <header>
      <hgroup>
        <h2>"City names in {host.city.country}"</h2>
        <p>"The page can't know what a name means. An answer covers every film."</p>
      </hgroup>
    </header>
    if questions.is_empty() {
      <p class="empty">"No screening has another name for a city in {host.city.country}."</p>
    }
    <ul class="list" tabindex="-1" aria-label="City names">
      for question in questions key names.key(question.name) {
        <li>
          <CityQuestion
            question={question}
            meaning={host.answers.meaning_of(question.name)}
            on.change={edits.answer(question, value)}
          />
        </li>
      }
    </ul>
  </section>
}

// For a screening's form, which keeps its answers in `given` until it's saved.
pub view PlaceQuestions(place: Place, edit given: Map<Question, Meaning>) {
  fn give(question: Question, meaning: Meaning?) {
    if meaning is some(chosen) {
      @given[question] = chosen
    } else {
      _ = @given.swap_remove(question)
    }
  }

  host = state.festival.as_host()

  for index, question in place.questions(host) key index {
    <CityQuestion
      question={question}
      meaning={@given.get(question)}
      on.change={give(question, value)}
    />
  }
  if place is :venue(:city(city))
      and host.asks_about(city)
      and host.answers.meaning_of(city.name) is some(meaning) {
    <small class="muted">{wording.answer(host.question(city), meaning)}</small>
  }
}

view CityQuestion(question: Question, meaning: Meaning?, on.change: Meaning?) {
  <div class="city-question">
    <div>
      <span>{wording.question(question)}</span>
      <small class="muted">{wording.answer(question, meaning)}</small>
    </div>
    <div class="row" role="group" aria-label={wording.question(question)}>
      <AnswerButtons question={question} meaning={meaning} on.answer={on.change(value)}/>
      <button
        type="button"
        class="ghost small"
        disabled={meaning is none}
        on.click={on.change(none)}
      >
        "Withdraw"
      </button>
    </div>
  </div>
}

pub view AnswerButtons(question: Question, meaning: Meaning? = none, on.answer: Meaning) {
  for choice in Meaning.all {
    <button
      type="button"
      class="small"
      aria-pressed={meaning == choice}
      on.click={on.answer(choice)}
    >
      match choice {
        :host_city => "Yes, it's {question.host.label()}"
        :another_city => "No, another city"
      }
    </button>
  }
}
