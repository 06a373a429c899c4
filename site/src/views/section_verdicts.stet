// How one film fares against each condition of each section.
import icons { Icon }
import ../reasons
import ../rules/film { Film }
import ../rules/section { Rule, Section, Verdict }
import ../state

pub view SectionVerdicts(film: Film) {
  <section>
    <h2>"Sections"</h2>
    if state.sections.is_empty() { <p class="empty">"The festival has no sections yet."</p> }
    <div class="verdicts">
      for section in state.sections.sorted_by(it => Int(it.verdict(film, state.festival))) {
        <article class="card verdict">
          <header>
            <h3>{section.name}</h3><VerdictBadge verdict={section.verdict(film, state.festival)}/>
          </header>
          if section.conditions.is_empty() { <p class="muted">"It has no conditions."</p> }
          if reasons.impasse(section, film, state.festival) is some(reason) {
            <p class="muted">{reason}</p>
          }
          <ul>
            for condition in section.conditions {
              <Check section={section} rule={condition.rule} film={film}/>
            }
          </ul>
        </article>
      }
    </div>
  </section>
}

pub view VerdictBadge(verdict: Verdict) {
  <span class="answer is-{verdict.name}">
    match verdict {
      :met => "Eligible"
      :in_doubt => "Needs review"
      :unmet => "Not eligible"
    }
  </span>
}

view Check(section: Section, rule: Rule, film: Film) {
  verdict = section.check(rule, film, state.festival)

  <li class="is-{verdict.name}">
    match verdict {
      :met => <span role="img" aria-label="Met"><Icon name={icons.check}/></span>
      :in_doubt => <span role="img" aria-label="In doubt">
        <Icon name={icons.circle_question_mark}/>
      </span>
      :unmet => <span role="img" aria-label="Not met"><Icon name={icons.x}/></span>
    }
    <div>
      <div>{reasons.requirement(rule, state.festival)}</div>
      <small class="muted">{reasons.finding(section, rule, film, state.festival)}</small>
    </div>
  </li>
}
