import test_tabs { css, open_tab }
import ../helpers { field, move_card, open_plan, small_plan }

with test_tabs

test "a straggler is named with its cost, and marked on the board, until it's brought forward" {
  tab = open_plan(small_plan())
  expect tab.texts(css("#stragglers li > *")) == [
    "Archive keeps Granite on longer",
    "$60,000",
    "The rest leave by Q2 2027. This adds 12 months of its bills.",
  ]
  expect tab.texts(css(".straggler .name")) == ["Archive"]
  expect tab.texts(css(".keeps-on")) == ["Keeps Granite on"]

  move_card(tab, "Archive", -2)
  expect tab.count(css("#stragglers li, .straggler")) == 0
  expect tab.is_visible("In this budget, no server is kept on for its last few applications.")
}

test "the most expensive stragglers come first" {
  tab = open_tab("/")
  expect tab.texts(css("#stragglers li p")) == [
    "Microfiche index keeps Granite on longer",
    "Fleet bookings keeps Basalt on for good",
    "Room bookings keeps Quartz on for good",
  ]

  // Those are 24 months at $34,000, 41 at $18,500 and 45 at $4,300.
  expect tab.texts(css("#stragglers .amount")) == ["$816,000", "$758,500", "$193,500"]
}

test "when the rest leave partway through a quarter, the day is given" {
  tab = open_plan(small_plan())
  tab.click("Settings")
  tab.type(field("usual_fallback"), "2")
  tab.click("Save")
  expect tab.texts(css("#stragglers small"))
    == ["The rest leave by 1 Jun 2027. This adds 12 months of its bills."]
}
