import test_tabs { BrowserTab, css, open_tab }

with test_tabs

// Night Bus to Tromsø has screenings from 14 days ago to 150 days ahead. With a margin of 13 days,
// its timeline begins 27 days ago and is 191 days long. This returns where things begin on it, in
// days from today.
fn days_ahead(tab: BrowserTab, selector: Str) -> List<F64> {
  lanes = tab.bounding_box(css(".lanes"))
  tab.bounding_boxes(css(selector))
    .map(box => ((box.x - lanes.x) / lanes.width * 191.0 + 0.1).floor() - 27.0)
}

test "the timeline draws each screening and each premiere's end on its day" {
  tab = open_tab("/?film=2")
  expect days_ahead(tab, ".mark") == [-14.0, 63.0, 105.0, 150.0]
  expect days_ahead(tab, ".lane .is-holds") == [-27.0, -27.0, -27.0, -27.0, -27.0]
  expect days_ahead(tab, ".lane .is-lost") == [63.0, 63.0, 63.0, 105.0, 150.0]
  expect days_ahead(tab, ".lanes .festival, .lanes .today, .lanes .chosen") == [60.0, 0.0, 65.0]
  expect days_ahead(tab, ".months span") == [0.0, 31.0, 61.0, 92.0, 122.0, 153.0]
  expect tab.texts(css(".months span:first-child")) == ["Mar 2027"]

  // The first screening is private, and each of the others reaches further down.
  expect tab.texts(css(".mark .pin")) == ["1", "2", "3", "4"]
  expect tab.texts(css(".mark .uncounted")) == ["1"]
  expect days_ahead(tab, ".lane:nth-child(1) .crossing") == [63.0, 105.0, 150.0]
  expect days_ahead(tab, ".lane:nth-child(2) .crossing") == [63.0, 105.0, 150.0]
  expect days_ahead(tab, ".lane:nth-child(3) .crossing") == [63.0, 105.0, 150.0]
  expect days_ahead(tab, ".lane:nth-child(4) .crossing") == [105.0, 150.0]
  expect days_ahead(tab, ".lane:nth-child(5) .crossing") == [150.0]
}

test "the festival's band covers its closing day too" {
  tab = open_tab("/?film=2")
  share = tab.bounding_box(css(".lanes .festival")).width / tab.bounding_box(css(".lanes")).width
  expect (share * 191.0).round() == 9.0
}

test "the timeline, the tree and the list follow the chosen way of counting" {
  tab = open_tab("/?film=4")
  expect tab.count(css(".lane .is-lost")) == 5
  expect tab.texts(css(".territory"))[..3] == ["World 1 2", "Europe 2", "Portugal 2"]
  tab.type("Count showings as", "As Short Cuts counts")
  expect tab.count(css(".lane .is-lost")) == 1
  expect tab.texts(css(".territory"))[..3] == ["World 1", "Europe none", "Portugal none"]
  expect tab.texts(css(".effects")) == ["Spoils World", "Not counted"]
}

test "a screening's line skips a lane that it doesn't count in, and a home film's lane says why it's empty" {
  tab = open_tab("/?film=8")
  expect tab.texts(css(".lane .name")) == ["World", "International", "Europe", "Portugal", "Porto"]

  // Seven Winters is French, and has been shown in Paris and in Porto.
  expect [1, 2, 3, 4, 5].map(lane => tab.count(css(".lane:nth-child({lane}) .crossing")))
    == [2, 1, 2, 1, 1]
  tab.visit("/?film=1")
  expect tab.texts(css(".lane .unused")) == ["Doesn't apply"]
  expect tab.count(css(".lane:nth-child(2) .stretch")) == 0
}
