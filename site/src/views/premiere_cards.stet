import ../reasons
import ../rules/film { Film }
import ../rules/premiere { Standing }
import ../rules/screening { Counting }
import ../rules/territory { Level }
import ../state
import ../wording
import ./laurel { Laurel }

pub view PremiereCards(film: Film, counting: Counting) {
  <div class="premieres">
    for level in state.festival.levels() {
      if state.festival.premiere(level, counting, film) is some(premiere) {
        <PremiereCard
          level={level}
          standing={premiere.standing(film.screenings, film.proposed)}
          latest={wording.latest_day(premiere.deadline(film.screenings))}
          reason={reasons.for_card(premiere, film)}
        />
      } else {
        <PremiereCard
          level={level}
          standing={none}
          latest={wording.not_applicable}
          reason={reasons.home_film(film)}
        />
      }
    }
  </div>
}

view PremiereCard(level: Level, standing: Standing?, latest: Str, reason: Str) {
  <article class="premiere is-{standing?.name else "inapplicable"}" class.dark={standing == :holds}>
    <div class="wreath">
      <Laurel/>
      <div>
        <h3>"{state.festival.name_at(level)} " <span class="eyebrow">"premiere"</span></h3>
        <span class="answer">
          if standing is some(found) { {wording.standing(found)} } else { {wording.not_applicable} }
        </span>
      </div>
      <Laurel is_right={true}/>
    </div>
    <p>"Latest day: " <strong>{latest}</strong></p>
    <p class="reason">{reason}</p>
  </article>
}
