// First Showing checks films against a festival's premiere rules.
import icons { Icon }
import router
import site
import widgets/dialog
import widgets/shortcuts { Command }
import widgets/toasts
import widgets/tooltips
import ./state/history
import ./state/saving
import ./views/festival_screen { FestivalScreen }
import ./views/film_screen { FilmScreen }
import ./views/overview { Overview }
import ./views/sections_screen { SectionsScreen }
import ./views/unread_warning { UnreadWarning }
import ./views/unsaved_warning { UnsavedWarning }

// The screen is named in the query string, so the page works from any folder of any static host.
const config = site.Config { base: "./" }

table Screen | label: Str {
  films      | "Films"
  sections   | "Sections"
  festival   | "Festival"
}

live screen = Screen.from_name(router.query("screen") else "") else Screen.films

type Shortcut = undo | redo

const commands = [
  Command { id: Shortcut.undo, label: "Undo", keys: "mod+z" },
  Command { id: Shortcut.redo, label: "Redo", keys: "mod+shift+z" },
]

view Page() {
  var listener = shortcuts.Listener()

  fn press(key: KeyEvent) {
    match @listener.press(key, commands) {
      some(:undo) => history.step_back()
      some(:redo) => history.step_forward()
      none => {}
    }
  }

  <div class="shell" on.keydown={press(event)}>
    <header>
      <a class="brand" href="?"><Icon name={icons.clapperboard}/>"First Showing"</a>
      <Navigation/>
      <UndoButtons/>
    </header>
    <main class="flow">
      if saving.is_unsaved { <UnsavedWarning/> }
      <UnreadWarning/>
      <CurrentScreen/>
    </main>
    <dialog.ConfirmDialog/>
    <toasts.ToastList/>
    <tooltips.Tooltips/>
  </div>
}

view CurrentScreen() {
  match @screen {
    :films if router.query("film") is some(id) => <FilmScreen id={id.to_int()}/>
    :films => <Overview/>
    :sections => <SectionsScreen id={router.query("section")?.to_int()}/>
    :festival => <FestivalScreen/>
  }
}

view Navigation() {
  <nav>
    for target in Screen.all {
      <a href="?screen={target.name}" aria-current={if target == @screen { "page" }}>
        match target {
          :films => <Icon name={icons.film}/>
          :sections => <Icon name={icons.list_checks}/>
          :festival => <Icon name={icons.map_pin}/>
        }
        {target.label}
      </a>
    }
  </nav>
}

view UndoButtons() {
  <div class="row">
    <button
      class="ghost icon"
      aria-label="Undo"
      data-tip="Undo"
      disabled={not history.can_undo}
      on.click={history.step_back()}
    >
      <Icon name={icons.undo_2}/>
    </button>
    <button
      class="ghost icon"
      aria-label="Redo"
      data-tip="Redo"
      disabled={not history.can_redo}
      on.click={history.step_forward()}
    >
      <Icon name={icons.redo_2}/>
    </button>
  </div>
}
