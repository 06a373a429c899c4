import router

// While this is drawn, the browser asks before Back, a reload or closing the tab.
pub view AskBeforeLeaving() {
  task ask { await router.ask_before_leaving("Leave without saving?") }
}
