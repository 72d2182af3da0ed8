import test_tabs { becomes_true, css, open_tab }
import ../helpers { board_of, open_plan, small_plan, total_of }

with test_tabs

test "a suggestion says what it moves, what that saves and why" {
  tab = open_plan(small_plan())

  // It saves 12 months of Granite, 26 of Slate and 30 of traffic.
  expect tab.texts(css("#suggestions li > :not(button)")) == [
    "Move Archive and Maps to Q3 2027",
    "−$84,200",
    "Switches off Granite on 15 Aug 2027. Switches off Slate on 15 Nov 2027. "
      + "Cuts $1,500 of traffic. Adds $3,300 of new hosting.",
  ]
}

test "applying a suggestion lowers the total by what it said" {
  tab = open_plan(small_plan())
  tab.click(css("#suggestions li button"))
  expect board_of(tab) == ["", "Payroll, Pensions", "Ledger", "Archive, Maps", "", "", ""]
  expect total_of(tab) == "$82,050" and tab.is_visible("That saves $84,200.")

  // Granite is paid for until August whatever happens, so there's no hurry for the others.
  expect tab.texts(css("#suggestions li > :not(button)")) == [
    "Move Ledger and Payroll + Pensions to Q3 2027",
    "−$5,550",
    "Joins Archive and Maps. Cuts $750 of traffic. Cuts $4,800 of new hosting.",
    "Move Maps to Q4 2027",
    "−$150",
    "Adds $150 of traffic. Cuts $300 of new hosting.",
  ]
}

test "the example's stragglers get plain moves, and its unscheduled pair goes together" {
  tab = open_tab("/")
  expect tab.texts(css("#suggestions li p")) == [
    "Move Microfiche index to Q1 2028",
    "Move Fleet bookings to Q4 2027",
    "Move Room bookings to Q2 2027",
    "Move Case files and Records archive to Q3 2028",
  ]
  expect tab.texts(css("#suggestions small"))[0]
    == "Joins Payroll + Pensions. Switches off Granite on 15 Feb 2028. Adds $1,500 of new hosting."
}

test "a double click applies one suggestion, and not the next as well" {
  tab = open_tab("/")
  tab.double_click("Apply: Move Microfiche index to Q1 2028")
  expect board_of(tab)[0] == "Case files, Records archive, Fleet bookings, Room bookings"
  expect board_of(tab)[6] == ""
}

test "Apply all goes on until there's nothing left to suggest" {
  tab = open_plan(small_plan())
  tab.click("Apply all")
  expect becomes_true(5s, () => tab.is_visible("No cheaper move was found that fits in the waves."))

  // Slate is paid for until November, so Maps waits. That saves $300, and adds $150 of traffic.
  expect board_of(tab) == ["", "", "", "Payroll, Pensions, Ledger, Archive", "Maps", "", ""]
  expect total_of(tab) == "$76,350"
}

test "Apply all empties every server in the example, and breaks no limit" {
  tab = open_tab("/")
  tab.click("Apply all")
  expect becomes_true(5s, () => tab.count(css("#suggestions li")) == 0)
  expect tab.texts(css("#servers-off dd"))[0] == "6 of 6"
  expect tab.count(css(".early, .overfull")) == 0
}

test "Apply all gives way to a change that's made while it's searching" {
  tab = open_tab("/")
  tab.click("Apply all")
  expect tab.is_disabled("Searching…")
  tab.click("Apply: Move Fleet bookings to Q4 2027")
  expect becomes_true(1s, () => tab.is_visible("The plan changed, so the search stopped."))
  expect board_of(tab)[0] == "Case files, Records archive, Room bookings"
}
