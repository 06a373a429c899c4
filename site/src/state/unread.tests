import random
import test_tabs { BrowserTab, becomes_true, css, open_tab }
import ../staging { saved_text, store_text }

with test_tabs

// Downloads all that the warning offers.
fn offered(tab: BrowserTab) -> List<Text> {
  var downloaded = List<Text>()
  for label in tab.texts(css(".alert:not(.unsaved) button"))
      .filter(it => it.starts_with("Download")) {
    earlier = tab.downloads().size
    tab.click(label)

    // After ten in a row, a download waits its turn.
    expect becomes_true(2s, () => tab.downloads().size > earlier)
    downloaded.push(tab.downloads()[earlier].text())
  }

  downloaded
}

fn warns_of_unread(tab: BrowserTab) -> Bool {
  tab.count(css(".alert.danger"), showing: "couldn't be read") == 1
}

test "the page says so if what was saved can't be read" {
  tab = open_tab("/")
  expect tab.count(css(".alert.danger")) == 0
  store_text(tab, "damaged")
  tab.reload()
  expect tab.has_text(css(".alert.danger"), "couldn't be read")
}

test "work that can't be read stays in reach through a change and a reload, until it's dismissed" {
  broken = `{"festival": broken`
  tab = open_tab("/?film=1")
  store_text(tab, broken)
  tab.reload()
  expect offered(tab) == [broken]
  tab.click("Remove film")
  expect warns_of_unread(tab)
  tab.reload()
  expect warns_of_unread(tab) and offered(tab) == [broken]
  tab.click("Dismiss and delete")
  expect not warns_of_unread(tab)
  tab.reload()
  expect not warns_of_unread(tab) and tab.count(css("tbody .title")) == 7
}

// Each of these is downloaded to the letter.
const damaged: List<Text> = ["", "\u{feff} \{\"films\": [\r\n", "Tromsø 🎬\n"]

type Damage = Int where 0 <= it < damaged.size
type Step = damage(Damage) | change | undo | reload | dismiss
data Turn { is_in_second_tab: Bool, step: Step }

fn take_step(tab: BrowserTab, step: Step) {
  match step {
    :damage(which) => {
      store_text(tab, damaged[which])
      tab.reload()
    }
    :change => tab.click("Private showings")
    :undo => if tab.is_enabled("Undo") { tab.click("Undo") }
    :reload => tab.reload()
    :dismiss => if warns_of_unread(tab) { tab.click("Dismiss and delete") }
  }
}

fn expect_unread_work_in_reach(turns: [Turn]) {
  tabs = [open_tab("/?screen=sections"), open_tab("/?screen=sections")]
  var expected = Set<Text>()
  for turn in turns {
    // A text that's written over before the page has saved was never the page's to keep.
    if turn.step is :damage(_) { take_step(tabs[0], :change) }
    take_step(tabs[if turn.is_in_second_tab { 1 } else { 0 }], turn.step)
    if turn.step is :damage(which) { _ = expected.add(damaged[which]) }
    if turn.step == :dismiss { expected = Set() }
    for tab in tabs {
      found = offered(tab)
      expect warns_of_unread(tab) == (expected.size > 0)
      expect found.size == expected.size and found.all(text => expected.has(text))
    }
  }
}

test "whatever two tabs do, each offers just the unread work that hasn't been dismissed" {
  set_time_limit(120s)
  steps: List<Step> = [
    :damage(0), :damage(1), :damage(2), :change, :change, :undo, :reload, :dismiss,
  ]
  var generator = random.new(each(1, 2, 3, 4)), turns = List<Turn>()
  for _ in 0..30 {
    turns.push(Turn {
      is_in_second_tab: generator.below(2) == 1,
      step: steps[generator.below(steps.size)],
    })
  }

  expect_unread_work_in_reach(turns)
}

test "what another tab saves over the damage isn't offered as unread" {
  expect_unread_work_in_reach([Step.damage(0), :change].map(step => Turn {
    is_in_second_tab: false,
    step,
  }))
}

test "dismissing the warning keeps a change that the old work left no room to save" {
  tab = open_tab("/?film=1")
  store_text(tab, "damaged")
  tab.set_storage_full(true)
  tab.click("Remove film")
  expect offered(tab) == ["damaged"]
  tab.set_storage_full(false)
  tab.click("Dismiss and delete")
  tab.reload()
  expect not warns_of_unread(tab) and tab.count(css("tbody .title")) == 7
}

test "a tab that failed to save doesn't take another's later save for unread work" {
  first = open_tab("/?film=1")
  store_text(first, "damaged")
  first.set_storage_full(true)
  first.click("Remove film")
  first.set_storage_full(false)
  second = open_tab("/?film=2")
  second.click("Remove film")
  later = saved_text(second)
  expect offered(first) == ["damaged"]
  first.click("Dismiss and delete")
  expect saved_text(second) == later
}
