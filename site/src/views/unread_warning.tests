import test_tabs { BrowserTab, css, open_tab }

with test_tabs

// Downloads all that the warning offers.
fn offered(tab: BrowserTab) -> List<Text> {
  var texts = List<Text>()
  for label in tab.texts(css(".alert.danger button")).filter(it => it.starts_with("Download")) {
    tab.click(label)
    texts.push((tab.downloads().last() else panic("nothing was downloaded")).text())
  }

  texts
}

fn is_warned(tab: BrowserTab) -> Bool {
  tab.count(css(".alert.danger"), showing: "couldn't be read") == 1
}

test "work that can't be read stays in reach through a change and a reload, until it's dismissed" {
  broken = `{"festival": broken`
  tab = open_tab("/?film=1")
  tab.store(:unsent, "programme", broken)
  tab.reload()
  expect offered(tab) == [broken]
  tab.click("Remove film")
  expect is_warned(tab)
  tab.reload()
  expect is_warned(tab) and offered(tab) == [broken]
  tab.click("Dismiss and delete")
  expect not is_warned(tab)
  tab.reload()
  expect not is_warned(tab) and tab.count(css("tbody .title")) == 7
}
