import locale
import extra/data_table { DataTable, FilterOption, Query, column }
import ../rules/assessment { Status }
import ./film_rows { FilmRow }
import ./laurel { Laurel }

// This outlasts the view, so the list is as it was left after a visit to a film.
var query = Query {}

pub view FilmTable(rows: List<FilmRow>) {
  live statuses = Status.all.map(status => FilterOption { value: status.name, label: status.label })
  live columns = [
    column("title", "Film", cell_class: "wrap", also_shows: ["credits"]),
    column("proposed", "Proposed"),
    column("premiere", "Billed as", also_shows: ["hoped"]),
    column("latest_order", "Holds until", searchable: false, also_shows: ["latest"]),
    column("eligible", "Eligible sections", sortable: false, cell_class: "wrap", also_shows: [
      "in_doubt",
    ]),
    column("status", "Status", options: @statuses),
  ]
  live table = data_table.table(
    rows,
    row => "{row.id}",
    @columns,
    query: @query,
    default_sort: "proposed",
    on.query: @query = value,
  )

  <DataTable
    table={@table}
    label="Films"
    empty="No films yet. Add one to see which sections can take it."
  >
    view cell(row, field) {
      match field {
        "title" => <div>
          <a class="row-link title" href="?film={row.id}">{row.title}</a>
          <small>{row.credits}</small>
        </div>
        "proposed" => <div class="proposed">
          {locale.date(row.proposed)}
          if not row.is_in_festival { <small class="caution">"Outside the festival"</small> }
        </div>
        "premiere" => <Billing row={row}/>
        "latest_order" => <span class="latest">
          if row.latest is some(date) {
            {locale.date(date)}
          } else if row.premiere is none {
            "—"
          } else {
            "No limit"
          }
        </span>
        "eligible" => <SectionNames row={row}/>
        else => <span class="answer is-{row.status.name}">{row.status.label}</span>
      }
    }
  </DataTable>
}

view Billing(row: FilmRow) {
  <div class="billing">
    if row.premiere is some(premiere) {
      <span class="wreath"><Laurel/>{premiere}<Laurel is_right={true}/></span>
    } else if row.hoped is none {
      <span class="muted">"Not a premiere"</span>
    }
    if row.hoped is some(hoped) { <small class="caution">"{hoped} in doubt"</small> }
  </div>
}

view SectionNames(row: FilmRow) {
  <div class="section-names">
    for i, name in row.eligible key i { <div class="badge">{name}</div> }
    for i, name in row.in_doubt key i { <div class="badge warning">"{name}, if cleared"</div> }
    if row.eligible.is_empty() and row.in_doubt.is_empty() { <span class="muted">"None"</span> }
  </div>
}
