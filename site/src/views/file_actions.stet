import browser
import json
import uploads
import widgets/dialog
import widgets/toasts
import ../report
import ../rules/days
import ../rules/programme { Programme }
import ../sample
import ../state
import ../state/edits

pub view FileActions() {
  var offered: Programme? = none

  // A question is withdrawn when the element that led to it goes, and a FileButton replaces its
  // field after each choice. So this task asks, and not the handler.
  task ask {
    run while @offered is not none

    loaded = copy (@offered else return)
    if await confirm_loading(loaded) { edits.replace_all(loaded) }
    @offered = none
  }

  action restore(file: File) {
    skip if running

    @offered = await read_backup(file)
    if @offered is none {
      toasts.show("That isn't a backup from this page, so nothing was changed.", kind: :error)
    }
  }

  <section>
    <h2>"Files"</h2>
    <ul class="list">
      <li>
        <div>
          "Report"
          <small>"A spreadsheet of every film's sections, premieres and latest days."</small>
        </div>
        <button on.click={download(report.as_csv(state.whole), "csv")}>"Download report"</button>
      </li>
      <li>
        <div>
          "Backup"
          <small>
            "Your work is saved only in this browser. Keep a copy, or send one to a colleague."
          </small>
        </div>
        <button on.click={download_backup()}>"Download backup"</button>
      </li>
      <li>
        <div>"Restore" <small>"A backup takes the place of everything here."</small></div>
        <uploads.FileButton
          accept=".json"
          multiple={false}
          on.files={for file in value { restore(file) }}
        >
          "Restore backup"
        </uploads.FileButton>
      </li>
      <li>
        <div>"Sample" <small>"An invented festival to try things on."</small></div>
        <button on.click={@offered = sample.as_of(state.today)}>"Load sample"</button>
      </li>
    </ul>
  </section>
}

pub fn download_backup() { download(json.encode(state.whole), "json") }

fn download(text: Str, extension: Str) {
  Files.download(File([text], "premieres-{days.date(state.today)}.{extension}"))
}

fn read_backup(file: File) -> Programme? {
  text = await Files.read_text(file)
  programme.read(try text)
}

fn confirm_loading(loaded: Programme) -> Bool {
  await dialog.confirm(
    "Load “{loaded.festival.name}”?",
    detail: "It takes the place of “{state.festival.name}”, with its sections and films.",
    accept: "Replace",
    is_destructive: true,
  )
}
