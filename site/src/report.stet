// A spreadsheet with a row for each film, to pass round a programming meeting.
import csv
import ./rules/assessment
import ./rules/days
import ./rules/film { Film }
import ./rules/premiere { Deadline }
import ./rules/programme { Programme }
import ./rules/section { Section }
import ./wording

// Excel needs this to read accented letters.
const byte_order_mark = "\u{feff}"

pub fn as_csv(whole: Programme) -> Text {
  var sheet = csv.Writer.for_people(',', columns: [:words])
  var headings: List<Text> = [
    "Film", "Proposed", "Status", "Eligible sections", "Sections in doubt",
  ]
  for level in whole.festival.levels() {
    name = wording.premiere_at(level, whole.festival)
    headings += [name, "Latest day for {name}"]
  }

  sheet.write_row(headings)
  for film in whole.films.sorted_by(it => it.proposed) { sheet.write_row(cells_for(film, whole)) }
  "{byte_order_mark}{sheet.take_text()}"
}

fn cells_for(film: Film, whole: Programme) -> List<Text> {
  found = assessment.assess(film, whole.festival, whole.sections)
  var cells: List<Text> = [
    film.details.title,
    "{days.date(film.proposed)}",
    found.status.label,
    names_of(found.eligible),
    names_of(found.in_doubt),
  ]
  for level in whole.festival.levels() {
    if assessment.billed(whole.festival, level, film) is some(billed) {
      cells.push(wording.standing(billed.standing(film.screenings, film.proposed)))
      cells.push(latest_day(billed.deadline(film.screenings)))
    } else {
      cells += [wording.not_applicable, wording.not_applicable]
    }
  }

  cells
}

fn names_of(sections: [Section]) -> Text { sections.map(section => Text(section.name)).join("; ") }

// A spreadsheet reads a date such as 2027-05-02 in any language.
fn latest_day(deadline: Deadline) -> Text {
  wording.latest_day_by(deadline, day => "{days.date(day)}")
}
