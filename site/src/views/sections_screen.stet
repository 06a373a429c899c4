import icons { Icon }
import router
import extra/sortable { Sortable }
import ../reasons
import ../rules/film { Film }
import ../rules/section { Section }
import ../state
import ../state/edits
import ./section_editor { SectionEditor }
import ./section_verdicts { VerdictBadge }

pub view SectionsScreen(id: Int?) {
  live open = state.sections.first_where(section => id == section.id) else state.sections.first()

  fn add() {
    show(edits.add_section())
    Window.focus("section-name")
  }

  <title>"Sections · First Showing"</title>
  <header>
    <hgroup>
      <h1>"Sections"</h1><p>"Change a condition, and see at once which films it lets in."</p>
    </hgroup>
    <button class="primary" on.click={add()}><Icon name={icons.plus}/>"Add section"</button>
  </header>
  if @open is some(section) {
    <div class="layout">
      <SectionList open_id={section.id}/>
      <div class="stack">
        <SectionEditor key={section.id} section={section}/>
        <Candidates section={section}/>
      </div>
    </div>
  } else {
    <p class="empty">"No sections yet. Add one, and build its conditions from the menus."</p>
  }
}

fn show(id: Int) { router.replace("?screen=sections&section={id}") }

view SectionList(open_id: Int) {
  <Sortable
    items={state.sections}
    id={section => section.id}
    name={section => Text(section.name)}
    label="Sections in order"
    on.move={edits.move_section(value)}
  >
    view row(section) {
      <button class="plain choice" aria-pressed={section.id == open_id} on.click={show(section.id)}>
        <strong>{section.name}</strong>
        <small class="muted">{tally(section)}</small>
      </button>
    }
  </Sortable>
}

fn tally(section: Section) -> Text {
  verdicts = state.films.map(film => section.verdict(film, state.festival))
  (eligible, in_doubt) = (verdicts.count(it => it == :met), verdicts.count(it => it == :in_doubt))
  if in_doubt == 0 { "{eligible} eligible" } else { "{eligible} eligible, {in_doubt} to review" }
}

view Candidates(section: Section) {
  <h2>"How the films fare"</h2>
  if state.films.is_empty() { <p class="empty">"There are no films to check yet."</p> }
  <ul class="list">
    for film in state.films.sorted_by(it => Int(section.verdict(it, state.festival))) {
      <Candidate section={section} film={film}/>
    }
  </ul>
}

view Candidate(section: Section, film: Film) {
  verdict = section.verdict(film, state.festival)
  deciding = section.conditions.filter(
    it => verdict != :met and section.check(it.rule, film, state.festival) == verdict
  )

  <li class="candidate is-{verdict.name}">
    <div>
      <a href="?film={film.id}">{film.details.title}</a>
      if reasons.impasse(section, film, state.festival) is some(reason) { <small>{reason}</small> }
      for condition in deciding {
        <small>{reasons.finding(section, condition.rule, film, state.festival)}</small>
      }
    </div>
    <VerdictBadge verdict={verdict}/>
  </li>
}
