import browser
import ../state

pub view UnreadWarning() {
  if state.unread.is_empty() { return }
  <div class="alert danger" role="alert">
    <div class="stack">
      <p>
        "Work that this browser had saved couldn't be read, so the page started again from the sample. If you have a backup, restore it under Festival."
      </p>
      <div class="row">
        for index, text in state.unread key index {
          number = if index == 0 { "" } else { " {index + 1}" }
          <button on.click={Files.download(File([text], "unread premieres{number}.txt"))}>
            "Download the old work{number}"
          </button>
        }
        <button class="ghost" on.click={state.dismiss_unread()}>"Dismiss and delete"</button>
      </div>
    </div>
  </div>
}
