import ../reasons
import ../rules/film { Film }
import ../rules/premiere { Premiere }
import ../rules/screening { Counting }
import ../rules/territory { Level }
import ../state
import ../wording
import ./laurel { Laurel }

pub view PremiereCards(film: Film, counting: Counting) {
  <div class="premieres">
    for level in Level.all {
      <PremiereCard film={film} premiere={state.festival.premiere(level, counting)}/>
    }
  </div>
}

view PremiereCard(film: Film, premiere: Premiere) {
  standing = premiere.standing(film.screenings, film.proposed)

  <article class="premiere is-{standing.name}" class.dark={standing == :holds}>
    <div class="wreath">
      <Laurel/>
      <div>
        <h3>"{wording.name_of(premiere.territory)} " <span class="eyebrow">"premiere"</span></h3>
        <span class="answer">{wording.standing(standing)}</span>
      </div>
      <Laurel is_right={true}/>
    </div>
    <p>"Latest day: " <strong>{wording.latest_day(premiere.deadline(film.screenings))}</strong></p>
    <p class="reason">{reasons.obstacle(premiere, film) else reasons.limit(premiere, film)}</p>
  </article>
}
