import browser
import ../state/unread

pub view UnreadWarning() {
  if unread.texts.is_empty() { return }
  <div class="alert danger" role="alert">
    <div class="stack">
      <p>
        "Work that this browser had saved couldn't be read, so the page started again from the sample. If you have a backup, restore it under Festival."
      </p>
      <div class="row">
        for index, text in unread.texts key index {
          number = if index == 0 { "" } else { " {index + 1}" }
          <button on.click={Files.download(File([text], "unread premieres{number}.txt"))}>
            "Download the old work{number}"
          </button>
        }
        <button class="ghost" on.click={unread.dismiss()}>"Dismiss and delete"</button>
      </div>
    </div>
  </div>
}
