import test_tabs { BrowserTab, css, role, wait }
import ../helpers {
  clock_at, csv_of, downloaded, enter, field, open_plan, rows_in, rows_of, total_of,
}
import ../rules/fixtures { add_app, add_server, blank, set_notice }
import ../rules/plan { Plan }
import ../sample_plans { empty_server_plan, small_plan }

with test_tabs

fn open_notices(plan: Plan) -> BrowserTab {
  tab = open_plan(plan)
  tab.click(role(:tab, "Notices"))
  tab
}

const warning = "Taken as given. If it wasn't, enter the next renewal."

test "a server that's never emptied isn't listed, and one that is has its days" {
  var plan = small_plan()
  set_notice(edit plan, 30)
  tab = open_notices(plan)
  expect tab.texts(css("thead th")) == ["Server", "Give notice by", "Days to spare", "Switched off"]
  expect rows_of(tab) == ["Granite | 16 Jul 2028 | 197 | 15 Aug 2028"]
}

test "the earliest notice day comes first, whichever goes off first, and ties go by name" {
  var plan = blank()
  apps = [add_app(edit plan, "A", wave: 0)]
  add_server(edit plan, "Alder", 10, apps, renews_after: 6)
  for name in ["Zinc", "oak", "Élan"] { add_server(edit plan, name, 10, apps, renews_after: 5) }
  add_server(edit plan, "Yew", 10, apps, renews_after: 11, notice: 200)
  add_server(edit plan, "Past the budget", 10, apps, renews_after: 40)

  tab = open_notices(plan)
  names: List<Text> = ["Yew", "Élan", "oak", "Zinc", "Alder", "Past the budget"]
  expect tab.texts(css(".row-link")) == names
  expect csv_of(tab, "Notices")[1..].map(line => Text(line.cut(',').0)) == names
}

test "the download has the warning too, and is marked as UTF-8" {
  tab = open_notices(empty_server_plan(renews_on: "2027-04-15", notice: 46))
  expect csv_of(tab, "Notices") == [
    "Server,Give notice by,Days to spare,Switched off,Note",
    "Slate,2027-02-28,,2027-04-15,\"{warning}\"",
  ]
  expect downloaded(tab).starts_with("\u{feff}Server,")
}

test "the warning starts on the day after the notice day, and changes no figure"
    with Clock = clock_at("2027-05-15T23:59:00Z") {
  tab = open_notices(empty_server_plan(renews_on: "2027-06-15", notice: 31))
  expect not tab.is_visible(warning) and total_of(tab) == "$2,000"
  wait(2m)
  expect tab.is_visible(warning) and total_of(tab) == "$2,000"

  // The notice wasn't given, so the next renewal is entered.
  tab.click("Edit Slate")
  tab.type(field("renews_on"), "2030-06-15")
  tab.click("Save")
  expect rows_of(tab) == ["Slate | 15 May 2030 |  | 15 Jun 2030"] and total_of(tab) == "$36,000"
}

test "a server is listed on the day that it goes off, and not on the next"
    with Clock = clock_at("2027-04-15T23:59:00Z") {
  tab = open_notices(empty_server_plan(renews_on: "2027-04-15"))
  expect rows_of(tab) == ["Slate | 15 Apr 2027 |  | 15 Apr 2027"]
  wait(2m)
  expect tab.is_visible("No server goes off today or later.") and csv_of(tab, "Notices").size == 1
}

test "an empty server's notice is taken as given once its day has passed" {
  tab = open_plan(empty_server_plan(renews_on: "2027-04-15", notice: 45))
  expect rows_in(tab, "Notices") == ["Slate | 1 Mar 2027 |  | 15 Apr 2027"]
  expect total_of(tab) == "$0"

  enter(tab, "Edit Slate", "notice", "46")
  expect rows_in(tab, "Notices") == [
    "Slate | 28 Feb 2027 Taken as given. If it wasn't, enter the next renewal. |  | 15 Apr 2027",
  ]
  expect total_of(tab) == "$0"
}

test "an empty server isn't listed once it has gone off"
    with Clock = clock_at("2027-04-16T09:00:00Z") {
  tab = open_plan(empty_server_plan(renews_on: "2027-04-15", notice: each(45, 46)))
  tab.click(role(:tab, "Notices"))
  expect rows_of(tab).is_empty() and tab.is_visible("No server goes off today or later.")
}
