import test_tabs { BrowserTab, css, role, wait }
import ../helpers { carry, clock_at, fates, figure, open_plan, total_of }
import ../rules/estate { App }
import ../rules/fixtures { add_app, add_server, blank, set_notice }
import ../sample_plans { empty_server_plan, place, small_plan }

with test_tabs

// Where each of these parts is drawn, as the month that it starts in and the months that it covers.
fn months_drawn(tab: BrowserTab, selector: Str) -> List<(F64, F64)> {
  track = tab.bounding_boxes(css(".track"))[0]
  month = track.width / 36.0
  tab.bounding_boxes(css(selector))
    .map(box => (((box.x - track.x) / month).round(), (box.width / month).round()))
}

test "each server has the day that it's switched off, which follows a card that's carried" {
  tab = open_plan(small_plan())
  expect tab.texts(css(".lane .label small")) == ["$5,000/mo", "$1,000/mo"]
  expect fates(tab) == ["15 Aug 2028", "Never emptied"]
  carry(tab, "Archive", -2)
  expect fates(tab) == ["15 Aug 2027", "Never emptied"]
}

test "a bar drains as applications leave, and runs to the end of the paid term" {
  tab = open_plan(small_plan())
  expect months_drawn(tab, ".stretch") == [(0.0, 3.0), (3.0, 9.0), (12.0, 7.0), (0.0, 36.0)]

  full = tab.bounding_boxes(css(".stretch"))[0].height
  quarters =
    tab.bounding_boxes(css(".stretch .in-use")).map(box => (box.height * 4.0 / full).round())
  expect quarters.filter(height => height > 0.0) == [2.0, 1.0, 4.0]
}

test "only the renewals that have to be signed are marked" {
  tab = open_plan(small_plan())
  expect months_drawn(tab, ".renewal").map(mark => mark.0)
    == [7.0, 4.0, 10.0, 16.0, 22.0, 28.0, 34.0]
  expect months_drawn(tab, ".lane .years span").map(label => label.0) == [0.0, 12.0, 24.0]
  expect tab.texts(css(".lane .years span")) == ["2027", "2028", "2029"]
}

test "with no servers, the timeline says what to do" {
  var plan = blank()
  _ = add_app(edit plan, "Payroll")
  expect open_plan(plan).is_visible("Add a server to see when it can be switched off.")
}

test "each renewal's date can be read with the keyboard, which stops once for each server" {
  tab = open_plan(small_plan())
  tab.press_in("Edit Slate", "tab")
  tab.press("right")
  wait(1s)
  expect tab.texts(role(:tooltip)) == ["Renews on 15 Nov 2027"]
  tab.press("tab")
  expect tab.count(css(".renewal:focus")) == 0
}

test "an empty server goes on the date that was entered, even before the first wave" {
  (renews_on, date) = each(("2027-03-15", "15 Mar 2027"), ("2027-02-15", "15 Feb 2027"))
  tab = open_plan(empty_server_plan(renews_on: renews_on))
  expect fates(tab) == [date] and tab.count(css(".stretch, .renewal")) == 0
  expect figure(tab, "old-hosting") == "$0"
  expect tab.texts(css("#total dd")) == ["$0", "The same as staying put"]
}

test "a server that's in use until the first wave renews before it" {
  var plan = empty_server_plan(renews_on: "2027-03-15")
  plan.host_on(
    place(edit plan, App { name: "Ledger", hosting: 1000 }, "Q2 2027"),
    plan.servers.keys(),
  )
  tab = open_plan(plan)
  expect fates(tab) == ["15 Mar 2030"]
  expect figure(tab, "old-hosting") == "$35,000"
}

// The timeline's warnings, and then those on the Servers tab.
fn warnings(tab: BrowserTab) -> List<Text> {
  on_timeline = tab.texts(css(".lane .warning"))
  tab.click(role(:tab, "Servers"))
  on_timeline + tab.texts(css("td .warning"))
}

const warning = "Taken as ended. If it was renewed, enter its next renewal."

test "an empty server whose date has passed is taken as ended, and one that's in use never is" {
  expect warnings(open_plan(empty_server_plan(renews_on: "2027-02-15"))) == [warning, warning]
  expect warnings(open_plan(empty_server_plan(renews_on: "2027-03-15"))).is_empty()

  var plan = empty_server_plan(renews_on: each("2027-02-15", "2027-03-15"))
  plan.host_on(
    place(edit plan, App { name: "Ledger", hosting: 1000 }, "Q2 2027"),
    plan.servers.keys(),
  )
  expect warnings(open_plan(plan)).is_empty()
}

test "the warning starts on the day after the date, and changes no cost"
    with Clock = clock_at("2027-03-15T23:59:00Z") {
  tab = open_plan(empty_server_plan(renews_on: "2027-03-15"))
  expect not tab.is_visible(warning)
  wait(2m)
  expect fates(tab) == ["15 Mar 2027"] and total_of(tab) == "$0"
  expect warnings(tab) == [warning, warning]
}

test "there's no warning for a date that's within the budget"
    with Clock = clock_at("2027-06-01T09:00:00Z") {
  expect warnings(open_plan(empty_server_plan(renews_on: "2027-04-15"))).is_empty()
}

test "the warning fits a phone" {
  tab = open_plan(empty_server_plan(renews_on: "2027-02-15"))
  tab.resize(360, 740)
  tab.click(role(:tab, each("Board", "Servers")))
  (words, panel) =
    (tab.bounding_box(css(".warning")), tab.bounding_box(css(".panel:has(.warning) > header")))
  expect words.x + words.width <= panel.x + panel.width
}

test "a fallback is drawn apart from use and vacancy, until its last month" {
  var plan = blank()
  apps = [
    add_app(edit plan, "A", wave: 0, fallback: 4),
    add_app(edit plan, "B", wave: 0),
    add_app(edit plan, "C", wave: 1, fallback: 2),
    add_app(edit plan, "D", wave: 1, fallback: 2),
  ]
  add_server(edit plan, "Oak", 10, apps, renews_after: 7, term: 12)
  tab = open_plan(plan)
  expect months_drawn(tab, ".stretch") == [(0.0, 3.0), (3.0, 1.0), (4.0, 1.0), (5.0, 2.0)]

  full = tab.bounding_boxes(css(".stretch"))[0].height
  [in_use, fallback] = [".in-use", ".fallback"].map(part => {
    tab.bounding_boxes(css(".stretch {part}"))
      .map(box => (box.height * 4.0 / full).round())
      .filter(height => height > 0.0)
  }) else panic("there are two")

  expect in_use == [2.0] and fallback == [1.0, 3.0, 2.0]
  expect tab.attribute(css(".stretch:first-of-type"), "data-tip")
    == "3 of 4 still on it from Jan 2027, 1 as a fallback"
}

test "each switch-off's notice day is marked, and follows a card that's carried" {
  var plan = small_plan()
  set_notice(edit plan, 30)
  tab = open_plan(plan)
  expect months_drawn(tab, ".notice-day").map(mark => mark.0) == [18.0]
  expect tab.texts(css(".outcome small")) == ["Notice by 16 Jul 2028"]
  carry(tab, "Archive", -2)
  expect months_drawn(tab, ".notice-day").map(mark => mark.0) == [6.0]
  expect tab.attribute(css(".notice-day"), "data-tip") == "Give notice by 16 Jul 2027"
}

test "the keyboard comes to a notice day in its place among the renewals" {
  var plan = blank()
  add_server(edit plan, "Oak", 10, [add_app(edit plan, "A", wave: 0, fallback: 1)], notice: 40)
  tab = open_plan(plan)
  tab.press_in("Edit Oak", "tab")
  for words in ["Renews on 15 Jan 2027", "Give notice by 3 Feb 2027", "Renews on 15 Feb 2027"] {
    expect tab.attribute(css(".track :focus"), "aria-label") == words
    tab.press("right")
  }
}

test "a notice day that's outside the budget is given in words alone" {
  (renews_on, words) =
    each(("2027-04-15", "Notice by 16 Mar 2027"), ("2030-05-15", "Notice by 15 Apr 2030"))
  tab = open_plan(empty_server_plan(renews_on: renews_on, notice: 30))
  expect tab.texts(css(".outcome small")) == [words] and tab.count(css(".notice-day")) == 0
}
