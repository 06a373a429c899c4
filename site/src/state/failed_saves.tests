// What the page does once a save has failed, alone and beside another tab.
import json
import random
import test_tabs { BrowserTab, css, open_tab, wait }
import ../rules/days
import ../rules/programme
import ../rules/screening { Screening }
import ../staging {
  billing, cards, choose_backup, choose_day, open_changed, saved, screenings, store, store_key,
  store_text,
}

with test_tabs

fn warns_of_unsaved(tab: BrowserTab) -> Bool {
  tab.screen().contains("Your changes couldn't be saved")
}

fn move_screening(tab: BrowserTab, event: Str, date: Str) {
  tab.click("Edit {event}")
  tab.type(css("input[type=date]"), date)
  tab.click("Save")
}

test "another tab's save ends undoing in a tab whose own save failed" {
  set_time_limit(120s)
  (first, second) = (open_tab("/?film=6"), open_tab("/?film=1"))
  first.set_storage_full(true)
  first.click("Remove Rough Cut Lab")
  first.set_storage_full(false)
  expect first.is_enabled("Undo") and first.is_visible("Undo that")
  move_screening(second, "Cinema release", "2026-12-01")

  expect first.is_disabled("Undo") and first.is_disabled("Redo")
  expect not first.is_visible("Undo that")
  first.press_in("Add screening", "ctrl+z")
  expect screenings(first).is_empty() and warns_of_unsaved(first)
  second.reload()
  expect second.is_visible("Shown Dec 1, 2026 · Lisbon, Portugal")
  lost = "Lost, Nov 30, 2026"
  expect cards(second)[..4] == [lost, "Doesn't apply, Doesn't apply", lost, lost]
}

test "unsaved work is warned of on every screen, and asked about at a reload, until it's saved" {
  set_time_limit(120s)
  tab = open_tab("/?film=2")
  tab.set_allowed(:dialogs, false)
  tab.set_storage_full(true)
  tab.click("Remove Tejo Open Air")
  expect warns_of_unsaved(tab)
  expect tab.texts(css("[role=alert] button")) == ["Download a backup"]
  move_screening(tab, "Nordic Frames", "2026-12-01")
  expect warns_of_unsaved(tab)
  for screen in ["Sections", "Festival", "Films"] {
    tab.click(screen)
    expect tab.address().ends_with(screen.lower_ascii()) and warns_of_unsaved(tab)
  }

  tab.click("Download a backup")
  backup = programme.read(tab.downloads()[0].text()) else panic("the backup can't be read")
  expect backup.films[1].screenings.map(it => "{it.event} {days.date(it.day else 0)}")
    == ["Buyers' preview 2027-02-15", "Nordic Frames 2026-12-01", "Streaming release 2027-07-29"]

  for _ in 0..3 { tab.back() }
  tab.set_storage_full(false)
  choose_day(tab, "Apr 30")
  expect not warns_of_unsaved(tab)
  tab.reload()
  expect tab.browser_messages().is_empty()
  expect screenings(tab) == ["Nordic Frames", "Buyers' preview", "Streaming release"]
  expect tab.is_visible("Premieres on Apr 30, 2027")
}

test "the browser asks before unsaved work is reloaded or closed" {
  tab = open_tab("/?film=2")
  tab.set_storage_full(true)
  tab.click("Remove Tejo Open Air")
  move_screening(tab, "Nordic Frames", "2026-12-01")
  other = open_tab("/")
  if each(true, false) { tab.reload() } else { tab.close() }
  expect other.browser_messages() == ["Leave site?"]
}

test "the warning is in sight after a change far down the screen" {
  set_time_limit(120s)
  tab = open_tab("/?film=2")
  tab.resize(each(340, 1280), 700)
  tab.set_storage_full(true)
  tab.click("Remove Tejo Open Air")
  (bar, warning) = (tab.bounding_box(css(".shell > header")), tab.bounding_box(css(".unsaved")))
  expect bar.y + bar.height <= warning.y and warning.y + warning.height < 250.0
  expect not tab.overflows_horizontally(css("html"))
}

// In these sessions each tab removes screenings of its own from one film, so a screening that's
// back in storage shows whose work was erased. A third tab, which the others don't hear, has some
// too.
type Step = remove | undo | redo | undo_that | fill | make_room | reload | dismiss | unheard_save
type Writer = first | second | third
data Turn { by: Writer, step: Step }

const screenings_each = 8

fn open_session() -> List<BrowserTab> {
  first = open_changed("/?film=1", whole => {
    whole.films[0].screenings = List.filled_by(3 * screenings_each, id => Screening {
      id,
      event: "{Writer.all[id % 3].name} {id}",
      day: none,
      place: :venue(:world),
    })
  })

  // This gives both tabs a warning about unread work to dismiss.
  first.store(:unsent, "{store_key}.unread", "damaged")
  [first, open_tab("/?film=1")]
}

fn saved_screenings(tab: BrowserTab) -> List<Text> {
  saved(tab).films[0].screenings.map(it => it.event)
}

fn take_turn(tabs: [BrowserTab], turn: Turn) {
  tab = tabs[Int(turn.by)]
  match turn.step {
    :remove => if screenings(tab).first_where(it => it.starts_with(turn.by.name)) is some(event) {
      tab.click("Remove {event}")
    }
    :undo => tab.press_in("Add screening", "ctrl+z")
    :redo => tab.press_in("Add screening", "ctrl+shift+z")
    :undo_that => if tab.is_visible("Undo that") { tab.click("Undo that") }
    :fill => tab.set_storage_full(true)
    :make_room => tab.set_storage_full(false)
    :reload => tab.reload()
    :dismiss => if tab.is_visible("Dismiss and delete") { tab.click("Dismiss and delete") }
    :unheard_save => {
      var whole = saved(tab)
      at = whole.films[0].screenings.find_where(it => it.event.starts_with("third")) else return
      _ = whole.films[0].screenings.remove(at)
      store(tab, whole, is_heard: false)
    }
  }

  // A second press in one place would be taken for a double click.
  wait(600ms)
}

// Starts with a failed save, which a short random session might never come to.
fn random_turns(seed: Int, steps: [Step]) -> List<Turn> {
  var generator = random.new(seed)
  var turns = [Step.fill, :remove, :make_room].map(step => Turn { by: :first, step })
  for _ in 0..30 {
    turns.push(Turn {
      by: Writer.all[generator.below(2)],
      step: steps[generator.below(steps.size)],
    })
  }

  turns
}

fn expect_nothing_erased(turns: [Turn]) {
  tabs = open_session()
  for turn in turns {
    before = saved_screenings(tabs[0])
    take_turn(tabs, turn)
    after = saved_screenings(tabs[0])
    if turn.step == :unheard_save { continue }

    own = turn.by.name
    expect after.filter(it => not it.starts_with(own))
      == before.filter(it => not it.starts_with(own))
    other = tabs[1 - Int(turn.by)]
    if after != before {
      expect other.is_disabled("Undo") and other.is_disabled("Redo")
    }
  }
}

test "whatever a tab does, it erases nothing that another has saved" {
  set_time_limit(180s)
  expect_nothing_erased(random_turns(each(0..6), Step.all + [:remove, :remove, :undo, :make_room]))
}

test "nothing that follows a failed save erases a later one, whether or not that was heard" {
  set_time_limit(180s)
  save = each(Turn { by: :second, step: :remove }, Turn { by: :first, step: :unheard_save })
  next: List<Step> =
    each([Step.undo], [Step.remove, :undo, :redo], [Step.remove, :undo_that], [Step.dismiss])
  expect_nothing_erased(
    [Step.fill, :remove, :make_room].map(step => Turn { by: :first, step })
      + [save]
      + next.map(step => Turn { by: :first, step })
  )
}

test "Undo erases no save that the tab hasn't heard of, even if none of its own has failed" {
  set_time_limit(120s)
  expect_nothing_erased([Step.remove, :unheard_save, :undo].map(step => Turn { by: :first, step }))
}

fn expect_warned_just_of_unsaved_work(turns: [Turn]) {
  tabs = open_session()
  for turn in turns {
    (tab, other) = (tabs[Int(turn.by)], tabs[1 - Int(turn.by)])
    (could_lose_work, was_following) = (warns_of_unsaved(tab), not warns_of_unsaved(other))
    questions = tab.browser_messages().size
    take_turn(tabs, turn)
    expect tab.browser_messages()[questions..]
      == if turn.step == :reload and could_lose_work { ["Leave site?"] } else { [] }
    for it in tabs {
      expect warns_of_unsaved(it) == (screenings(it) != saved_screenings(it))
    }

    if was_following { expect not warns_of_unsaved(other) }
  }
}

test "whatever two tabs do, each warns and asks just while it shows what isn't saved" {
  set_time_limit(180s)
  steps: List<Step> = [:remove, :remove, :undo, :redo, :fill, :make_room, :reload, :dismiss]
  expect_warned_just_of_unsaved_work(random_turns(each(0..4), steps))
}

test "a tab that has undone its unsaved work doesn't warn, and follows other tabs again" {
  set_time_limit(120s)
  (first, second) = (open_tab("/?film=6"), open_tab("/?film=6"))
  first.set_storage_full(true)
  first.click("Remove Rough Cut Lab")
  expect warns_of_unsaved(first)
  first.click("Undo")
  expect not warns_of_unsaved(first)
  first.set_storage_full(false)
  move_screening(second, "Rough Cut Lab", "2026-12-01")
  expect first.is_visible("Shown Dec 1, 2026 · Oaxaca, Mexico") and not warns_of_unsaved(first)
  expect first.is_disabled("Redo")
}

test "restoring the warning's backup in another tab saves the work, and ends the warning" {
  set_time_limit(120s)
  (first, second) = (open_tab("/?film=2"), open_tab("/?screen=festival"))
  first.set_storage_full(true)
  first.click("Remove Tejo Open Air")
  first.click("Download a backup")
  first.set_storage_full(false)
  choose_backup(second, first.downloads()[0].body)
  second.click("Replace")
  expect not warns_of_unsaved(first)
  first.click("Remove Nordic Frames")
  expect saved(first).films[1].screenings.size == 2 and not warns_of_unsaved(first)
}

test "a tab that's been brought back to what another has saved can save again" {
  set_time_limit(120s)
  (first, second) = (open_tab("/?film=2"), open_tab("/?film=2"))
  first.set_storage_full(true)
  first.click("Remove Tejo Open Air")
  first.set_storage_full(false)
  choose_day(second, "May 1")
  second.click("Remove Tejo Open Air")
  choose_day(first, "May 2")
  expect warns_of_unsaved(first)
  choose_day(first, "May 1")
  expect not warns_of_unsaved(first)
  choose_day(first, "Apr 30")
  expect second.is_visible("Premieres on Apr 30, 2027") and not warns_of_unsaved(first)
}

test "unsaved work is saved by the next change if room was made by clearing the storage" {
  tab = open_tab("/?film=2")
  move_screening(tab, "Nordic Frames", "2026-12-01")
  tab.set_storage_full(true)
  tab.click("Remove Tejo Open Air")
  tab.set_storage_full(false)
  store_text(tab, none)
  expect warns_of_unsaved(tab)
  choose_day(tab, "Apr 30")
  expect saved(tab).films[1].screenings.size == 3 and not warns_of_unsaved(tab)
}

test "the warning follows Undo and Redo, and Redo saves once there's room" {
  set_time_limit(120s)
  tab = open_tab("/?film=6")
  tab.set_storage_full(true)
  tab.click("Remove Rough Cut Lab")
  expect warns_of_unsaved(tab)
  for (button, is_unsaved) in [("Undo", false), ("Redo", true), ("Undo", false)] {
    tab.click(button)
    expect warns_of_unsaved(tab) == is_unsaved
  }

  tab.set_storage_full(false)
  tab.click("Redo")
  expect not warns_of_unsaved(tab)
  tab.reload()
  expect tab.browser_messages().is_empty()
  expect screenings(tab).is_empty() and billing(tab) == ["World premiere"]
}
