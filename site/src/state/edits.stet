// Every edit that a screen can make to the programme. Each is saved, and is one step to undo.
import extra/sortable
import ../rules/answers { Meaning, Question }
import ../rules/days { Day }
import ../rules/drafts { Draft }
import ../rules/festival { Festival }
import ../rules/film { Film }
import ../rules/merge
import ../rules/names { Name }
import ../rules/programme { Programme }
import ../rules/screening { Counting, Screening }
import ../rules/section { Condition, Rule, Section }
import ../state
import ./history

pub fn propose(film_id: Int, day: Day) {
  history.change(programme => programme.change_film(film_id, film => film.proposed = day))
}

// Ids are random, so two tabs don't choose the same one, and an old link never finds a new film.
pub fn new_id() -> Int { Random.below(1 << 40) }

pub fn put_film(draft: Draft<Film>) { history.change(programme => programme.put_film(draft)) }

pub fn remove_film(id: Int, title: Str) {
  history.change_and_say(
    "Removed “{title}”.",
    programme => programme.films.retain(film => film.id != id),
  )
}

pub fn put_screening(film_id: Int, draft: Draft<Screening>, given: Map<Question, Meaning>) {
  history.change(programme => programme.put_screening(film_id, draft, given))
}

pub fn remove_screening(film_id: Int, id: Int, event: Str) {
  history.change_and_say(
    "Removed “{event}”.",
    programme => programme.change_film(film_id, film => film.screenings.retain(it => it.id != id)),
  )
}

// Returns the new section's id.
pub fn add_section() -> Int {
  first = Condition { id: new_id(), rule: :premiere(:country, :anywhere) }
  section = Section {
    id: new_id(),
    name: "New section",
    counting: state.festival.counting,
    conditions: [first],
  }

  history.change(programme => programme.sections.push(section))
  section.id
}

pub fn remove_section(id: Int, name: Str) {
  history.change_and_say(
    "Removed “{name}”.",
    programme => programme.sections.retain(it => it.id != id),
  )
}

pub fn move_section(move: sortable.Move<Int>) {
  history.change(programme => move.apply(edit programme.sections, section => section.id))
}

pub fn rename_section(id: Int, name: Name) {
  history.change(programme => programme.change_section(id, section => section.name = name))
}

pub fn set_counting(id: Int, counting: Counting) {
  history.change(programme => programme.change_section(id, section => section.counting = counting))
}

pub fn add_condition(section_id: Int, rule: Rule) {
  condition = Condition { id: new_id(), rule }
  history.change(
    programme => programme.change_section(section_id, it => it.conditions.push(condition))
  )
}

pub fn set_rule(section_id: Int, id: Int, rule: Rule) {
  history.change(programme => programme.set_rule(section_id, id, rule))
}

pub fn remove_condition(section_id: Int, id: Int) {
  history.change(
    programme => programme.change_section(
      section_id,
      section => section.conditions.retain(it => it.id != id),
    )
  )
}

pub fn answer(question: Question, meaning: Meaning?) {
  history.change(programme => programme.festival.answer(question, meaning))
}

pub fn put_festival(opened: Festival, entered: Festival) {
  history.change(
    programme => programme.set_festival(merge.festivals(programme.festival, opened, entered))
  )
}

// The sections stay, since one edition's are a good start for the next.
pub fn start_festival(started: Festival) {
  history.change_and_say("Started “{started.name}”.", programme => {
    programme.set_festival(programme.festival.followed_by(started))
    programme.films.clear()
  })
}

pub fn replace_all(loaded: Programme) {
  history.change_and_say("Loaded “{loaded.festival.name}”.", programme => programme = loaded)
}
