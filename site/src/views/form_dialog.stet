import widgets/dialog
import ./leaving { AskBeforeLeaving }

// This is an AlertDialog so that a stray click outside doesn't throw away a half-filled form.
pub view FormDialog(title: Str, problem: Text?, children: view(), on.save, on.close) {
  <AskBeforeLeaving/>
  <dialog.AlertDialog class="form-dialog" aria-label={title} on.close={on.close()}>
    <form on.submit={on.save()}>
      <h2>{title}</h2>
      children()
      if problem is some(message) { <p class="alert danger" role="alert">{message}</p> }
      <footer>
        <button type="button" on.click={on.close()}>"Cancel"</button>
        <button class="primary">"Save"</button>
      </footer>
    </form>
  </dialog.AlertDialog>
}
