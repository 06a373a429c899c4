import browser
import ./file_actions

// While this is drawn, the browser asks before a reload or closing the tab. AskBeforeLeaving would
// also ask at each move between screens, which loses nothing.
pub view UnsavedWarning() {
  <div
    class="unsaved alert danger"
    role="alert"
    on.mount={window.on_beforeunload(leaving => leaving.prevent_default())}
  >
    <p>
      <strong>"Your changes couldn't be saved on this device."</strong>
      " Its storage may be full, or another tab may have saved since."
    </p>
    <button on.click={file_actions.download_backup()}>"Download a backup"</button>
  </div>
}
