// A form is left open in one tab, while another tab changes what it shows.
import test_tabs { css, open_tab }

with test_tabs

test "renaming a screening keeps the date that another tab has given it" {
  (first, second) = (open_tab("/?film=1"), open_tab("/?film=1"))
  first.click("Edit Harbour Days")
  second.click("Edit Harbour Days")
  second.type(css("input[type=date]"), "2027-04-01")
  second.click("Save")
  first.type("Event or platform", "Harbour Nights")
  first.click("Save")
  expect second.texts(css(".screening .description"))[1]
    == "Harbour Nights Booked for Apr 1, 2027 · Sydney, Australia"
  expect second.texts(css(".premiere .answer")) == ["Lost", "Holds", "Holds"]
}
