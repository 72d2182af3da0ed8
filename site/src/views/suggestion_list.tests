import test_tabs { becomes_true, css, open_tab, wait }
import ../helpers {
  board_of, clock_at, clock_on_the_eve, fates, figure, offers, open_plan, total_of,
}
import ../rules/estate { App }
import ../sample_plans { granite_plan, small_plan }

with test_tabs

test "a suggestion says what it moves, what that saves and why" {
  tab = open_plan(small_plan())

  // It saves 12 months of Granite, 26 of Slate and 30 of traffic.
  expect tab.texts(css("#suggestions li > :not(button)")) == [
    "Move Archive and Maps to Q3 2027",
    "−$84,200",
    "Switches off Granite on 15 Aug 2027. Switches off Slate on 15 Nov 2027. "
      + "Cuts $1,500 of traffic. Adds $3,300 of new hosting.",
  ]
}

test "applying a suggestion lowers the total by what it said" with Clock = clock_on_the_eve() {
  tab = open_plan(small_plan())
  tab.click(css("#suggestions li button"))
  expect board_of(tab) == ["", "Payroll, Pensions", "Ledger", "Archive, Maps", "", "", ""]
  expect total_of(tab) == "$82,050" and tab.is_visible("That saves $84,200.")

  // Granite is paid for until August whatever happens, so there's no hurry for the others.
  expect tab.texts(css("#suggestions li > :not(button)")) == [
    "Move Ledger and Payroll + Pensions to Q3 2027",
    "−$5,550",
    "Joins Archive and Maps. Cuts $750 of traffic. Cuts $4,800 of new hosting.",
    "Move Maps to Q4 2027",
    "−$150",
    "Adds $150 of traffic. Cuts $300 of new hosting.",
  ]
}

test "the example's stragglers get plain moves, and its unscheduled pair goes together" {
  tab = open_tab("/")
  expect tab.texts(css("#suggestions li p")) == [
    "Move Microfiche index to Q1 2028",
    "Move Fleet bookings to Q4 2027",
    "Move Room bookings to Q3 2027",
    "Move Case files and Records archive to Q2 2028",
  ]
  expect tab.texts(css("#suggestions small"))[0]
    == "Joins Payroll + Pensions. Switches off Granite on 15 Feb 2028. Adds $1,500 of new hosting."
}

test "a double click applies one suggestion, and not the next as well" {
  tab = open_tab("/")
  tab.double_click("Apply: Move Microfiche index to Q1 2028")
  expect board_of(tab)[0] == "Case files, Records archive, Fleet bookings, Room bookings"
  expect board_of(tab)[6] == ""
}

test "Apply all goes on until there's nothing left to suggest" with Clock = clock_on_the_eve() {
  tab = open_plan(small_plan())
  tab.click("Apply all")
  expect becomes_true(5s, () => tab.is_visible("No cheaper move was found that fits in the waves."))

  // Slate is paid for until November, so Maps waits. That saves $300, and adds $150 of traffic.
  expect board_of(tab) == ["", "", "", "Payroll, Pensions, Ledger, Archive", "Maps", "", ""]
  expect total_of(tab) == "$76,350"
}

test "Apply all empties every server in the example, and breaks no limit" {
  tab = open_tab("/")
  tab.click("Apply all")
  expect becomes_true(5s, () => tab.count(css("#suggestions li")) == 0)
  expect figure(tab, "servers-off") == "6 of 6"
  expect tab.count(css(".early, .overfull")) == 0
}

test "Apply all gives way to a change that's made while it's searching" {
  tab = open_tab("/")
  tab.click("Apply all")
  expect tab.is_disabled("Searching…")
  tab.click("Apply: Move Fleet bookings to Q4 2027")
  expect becomes_true(1s, () => tab.is_visible("The plan changed, so the search stopped."))
  expect board_of(tab)[0] == "Case files, Records archive, Room bookings"
}

test "a move into a quarter that has begun isn't suggested, but the best later one is" {
  tab = open_plan(granite_plan(ledger: "Q3 2027", renews_on: "2027-01-15", first_wave: "Q1 2027"))
  expect total_of(tab) == "$174,000"
  expect offers(tab) == ["Move Ledger to Q1 2028", "−$6,000"]
  tab.click("Apply all")
  wait(1s)
  expect total_of(tab) == "$168,000" and fates(tab) == ["15 Jan 2028"]
}

test "a move that has been made isn't put off" {
  tab = open_plan(granite_plan(ledger: "Q1 2027", renews_on: "2027-10-15", first_wave: "Q1 2027"))
  expect total_of(tab) == "$144,000"
  expect tab.is_visible("No cheaper move was found that fits in the waves.")
}

test "a quarter is open to suggestions until its first day"
    with Clock = clock_at("2027-03-31T23:59:00Z") {
  tab = open_plan(granite_plan(ledger: "Q3 2027", renews_on: "2027-04-15", first_wave: "Q1 2027"))
  expect total_of(tab) == "$210,000"
  expect offers(tab) == ["Move Ledger to Q2 2027", "−$141,000"]

  // The page is first left open, and then opened again.
  wait(1m)
  for _ in 0..2 {
    expect total_of(tab) == "$210,000"
    expect offers(tab) == ["Move Ledger to Q2 2028", "−$9,000"]
    tab.reload()
  }
}

test "what counts is the day of the click, even before the page shows it"
    with Clock = clock_at("2027-03-31T23:59:50Z") {
  tab = open_plan(granite_plan(ledger: "Q3 2027", renews_on: "2027-04-15", first_wave: "Q1 2027"))
  wait(20s)
  expect offers(tab) == ["Move Ledger to Q2 2027", "−$141,000"]
  (button, total, notice) = each(
    (
      "Apply: Move Ledger to Q2 2027",
      "$210,000",
      "That suggestion was out of date, so nothing was moved.",
    ),
    ("Apply all", "$201,000", "That saves $9,000."),
  )

  tab.click(button)
  wait(1s)
  expect total_of(tab) == total and board_of(tab)[2] == "" and tab.is_visible(notice)
  expect not tab.is_visible("Move Ledger to Q2 2027")
}

test "Apply all says so if its last open quarter has just begun"
    with Clock = clock_at("2028-09-30T23:59:50Z") {
  plan = granite_plan(ledger: "Not scheduled", renews_on: "2027-10-15", first_wave: "Q1 2027")
  tab = open_plan(plan)
  wait(20s)
  tab.click("Apply all")
  wait(1s)
  expect tab.is_visible("That suggestion was out of date, so nothing was moved.")
  expect board_of(tab)[0] == "Ledger" and offers(tab).is_empty()
}

test "Apply all moves nothing into a quarter that begins while it's searching"
    with Clock = clock_at("2027-03-31T23:59:50Z") {
  tab = open_plan(granite_plan(ledger: "Q3 2027", renews_on: "2027-04-15", first_wave: "Q1 2027"))
  wait(9998ms)
  tab.click("Apply all")
  wait(1s)
  expect total_of(tab) == "$210,000" and tab.is_disabled("Undo")
  expect tab.is_visible("A quarter began during the search, so nothing was moved.")
}

test "the rest of a server's applications are still gathered once one has left" {
  tab = open_plan(small_plan())
  tab.click("Apply all")
  wait(1s)

  // That's $4,200 more hosting and $1,200 more traffic than if Payroll and Pensions could wait too.
  expect board_of(tab) == ["", "Payroll, Pensions", "", "Ledger, Archive", "Maps", "", ""]
  expect total_of(tab) == "$81,750"
}

test "a suggestion adds the cost of a move only for a card that wasn't scheduled" {
  var plan = small_plan()
  [_, _, _, archive, maps] = plan.apps.keys() else panic("there are five")
  plan.update_app(archive, App { ..plan.apps[archive], move_cost: 900 })
  plan.update_app(maps, App { ..plan.apps[maps], move_cost: 4000 })
  tab = open_plan(plan)
  expect offers(tab) == ["Move Archive and Maps to Q3 2027", "−$80,200"]
  expect tab.texts(css("#suggestions small"))[0].ends_with("of new hosting. Adds $4,000 in moves.")
}
