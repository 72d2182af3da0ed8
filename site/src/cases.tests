// The budget officer's own cases for fallback, notice and the cost of a move. Today is 1 March
// 2027.
import test_tabs { BrowserTab, css, open_tab, role }
import ./helpers {
  carry, clock_at, csv_of, downloaded, enter, fates, figure, move_card, offers, open_file,
  open_plan, reload_with, rows_in, rows_of, stragglers_of, total_of,
}
import ./rules/estate { App, Settings }
import ./rules/fixtures { add_app, add_link, add_server }
import ./sample_plans { app_named, empty_server_plan, granite_plan, place }

with test_tabs

test "one more day of notice costs a year, unless Ledger moves a quarter sooner" {
  tab = open_plan(granite_plan(ledger: "Q1 2028", notice: 14))
  expect fates(tab) == ["15 Jan 2028"] and total_of(tab) == "$135,000"
  expect rows_in(tab, "Notices") == ["Granite | 1 Jan 2028 | 0 | 15 Jan 2028"]

  enter(tab, "Edit Granite", "notice", "15")
  expect fates(tab) == ["15 Jan 2029"] and total_of(tab) == "$279,000"
  expect offers(tab) == ["Move Ledger to Q4 2027", "−$141,000"]
}

test "one more month of fallback does too" {
  tab = open_plan(granite_plan(ledger: "Q3 2027", ledger_fallback: 3, notice: 90))
  expect rows_in(tab, "Notices") == ["Granite | 17 Oct 2027 | 16 | 15 Jan 2028"]
  expect total_of(tab) == "$141,000" and figure(tab, "overlap") == "$72,000"

  enter(tab, "Edit Ledger", "fallback", "4")
  expect fates(tab) == ["15 Jan 2029"] and total_of(tab) == "$285,000"
  expect offers(tab) == ["Move Ledger to Q2 2027", "−$141,000"]
}

test "a notice day that's met in a leap year is missed in the next" {
  tab = open_plan(granite_plan(ledger: "Q1 2028", renews_on: "2028-03-31", notice: 90))
  expect rows_in(tab, "Notices") == ["Granite | 1 Jan 2028 | 0 | 31 Mar 2028"]
  move_card(tab, "Ledger", 4)
  expect fates(tab) == ["31 Mar 2030"]
}

test "a monthly contract runs on through its notice" {
  tab = open_plan(granite_plan(ledger: "Q2 2027", renews_on: "2027-03-31", term: 1, notice: 90))
  expect rows_in(tab, "Notices") == ["Granite | 1 Apr 2027 | 0 | 30 Jun 2027"]
  expect figure(tab, "old-hosting") == "$24,000"
}

test "the usual fallback makes a straggler of the first to move, and changes no traffic" {
  var plan = granite_plan(ledger: "Q2 2027", notice: 90)
  plan.change_settings(Settings { ..plan.settings, usual_fallback: 6 })
  payroll = place(edit plan, App { name: "Payroll", hosting: 2000, fallback: 0 }, "Q3 2027")
  plan.host_on(payroll, plan.servers.keys())
  add_link(edit plan, app_named(plan, "Ledger"), payroll, 10_000)

  tab = open_plan(plan)
  expect figure(tab, "traffic") == "$2,700" and total_of(tab) == "$212,700"
  expect fates(tab) == ["15 Jan 2028"] and tab.count(css("#stragglers li")) == 0

  enter(tab, "Settings", "usual_fallback", "7")
  expect figure(tab, "traffic") == "$2,700" and total_of(tab) == "$356,700"
  expect fates(tab) == ["15 Jan 2029"]
  expect stragglers_of(tab) == ["Ledger keeps Granite on longer", "$144,000"]

  tab.click("Undo")
  expect total_of(tab) == "$212,700"
}

test "inseparable applications each have their own fallback and their own move to pay for" {
  var plan = granite_plan(ledger: "Q4 2027", ledger_move_cost: 20_000, notice: 30)
  ledger = app_named(plan, "Ledger")
  payroll = add_app(edit plan, "Payroll", hosting: 2000, fallback: 6, move_cost: 5000)
  plan.bind(payroll, [ledger], plan.wave_of(ledger))
  add_server(edit plan, "Slate", 5000, [payroll], renews_after: 12, term: 12, notice: 30)
  add_link(edit plan, ledger, payroll, 10_000)

  tab = open_plan(plan)
  expect tab.texts(css(".part dt")) == ["Old hosting", "New hosting", "Crossing traffic", "Moves"]
  expect tab.texts(css(".part dt + dd")) == ["$213,000", "$90,000", "$0", "$25,000"]
  expect total_of(tab) == "$328,000"
  expect rows_in(tab, "Notices")
    == ["Granite | 16 Dec 2027 | 76 | 15 Jan 2028", "Slate | 16 Dec 2028 | 259 | 15 Jan 2029"]
  expect csv_of(tab, "Notices")[1..]
    == ["Granite,2027-12-16,76,2028-01-15,", "Slate,2028-12-16,259,2029-01-15,"]
}

test "a move is only suggested if it earns back its cost, which is only paid once it's scheduled" {
  tab = open_plan(granite_plan(ledger: "Not scheduled", ledger_move_cost: 300_000))
  expect total_of(tab) == "$432,000" and figure(tab, "moves") == "$0" and offers(tab).is_empty()
  carry(tab, "Ledger", 0)
  expect tab.texts(css("#column-4 :is(h3, .drop-price)")) == ["Q1 2028", "+$3,000"]
  tab.press("escape")

  enter(tab, "Edit Ledger", "move_cost", "200000")
  expect offers(tab) == ["Move Ledger to Q1 2028", "−$97,000"]
  tab.click("Apply: Move Ledger to Q1 2028")
  expect tab.texts(css("#total dd"))
    == ["$335,000", "$97,000 less than staying put, ahead from Jul 2029"]
  expect figure(tab, "overlap") == "$0"
  expect rows_in(tab, "Budget")[3]
    == "Q1 2028 | $0 | $3,000 | $0 | $200,000 | $203,000 | $36,000 | -$167,000 | Granite"
  expect csv_of(tab, "Budget")[4]
    == `"Q1 2028","0","3000","0","200000","203000","36000","-167000","Granite"`
}

test "an empty server's notice is taken as given once its day has passed" {
  tab = open_plan(empty_server_plan(renews_on: "2027-04-15", notice: 45))
  expect rows_in(tab, "Notices") == ["Slate | 1 Mar 2027 |  | 15 Apr 2027"]
  expect total_of(tab) == "$0"

  enter(tab, "Edit Slate", "notice", "46")
  expect rows_in(tab, "Notices") == [
    "Slate | 28 Feb 2027 Taken as given. If it wasn't, enter the next renewal. |  | 15 Apr 2027",
  ]
  expect total_of(tab) == "$0"
}

test "it isn't listed once it has gone off" with Clock = clock_at("2027-04-16T09:00:00Z") {
  tab = open_plan(empty_server_plan(renews_on: "2027-04-15", notice: each(45, 46)))
  tab.click(role(:tab, "Notices"))
  expect rows_of(tab).is_empty() and tab.is_visible("No server goes off today or later.")
}

// The page wrote this before it had fallback, notice or move costs.
const older_file = `{"settings":{"title":"Migration plan","currency":"usd","start":24327,`
  + `"wave_count":8,"wave_size":5,"years":3,"gigabyte_price":0.0900},`
  + `"apps":[[0,{"name":"Ledger","hosting":1000}]],"servers":[[1,{"name":"Granite","cost":12000,`
  + `"contract":{"renews_on":"2028-01-15","term":12},"apps":[0]}]],`
  + `"links":[],"order":[0],"waves":[[0,3]],"groups":[],"next_id":2}`

test "an older file or saved plan has none of the three" {
  tab = open_tab("/")
  if each(true, false) {
    open_file(tab, older_file.bytes)
  } else {
    reload_with(tab, each(:local, :unsent), older_file)
  }

  expect total_of(tab) == "$135,000" and figure(tab, "moves") == "$0"
  expect rows_in(tab, "Notices") == ["Granite | 15 Jan 2028 | 14 | 15 Jan 2028"]
}

test "a fallback of 0 is kept in a file, and isn't the same as a blank one" {
  tab = open_tab("/")
  open_file(tab, older_file.bytes)
  enter(tab, "Edit Ledger", "fallback", "0")
  tab.click("Download")

  again = open_tab("/", browser: "laptop")
  open_file(again, downloaded(tab))
  enter(again, "Settings", "usual_fallback", "3")
  expect total_of(again) == "$135,000"
  enter(again, "Edit Ledger", "fallback", "")
  expect total_of(again) == "$279,000"
}

test "the latest plan, with the longest fallback, notice and term, can be worked on" {
  var plan = granite_plan(
    ledger: "Not scheduled",
    ledger_fallback: 12,
    ledger_move_cost: 100_000_000,
    renews_on: "2099-12-31",
    term: 120,
    notice: 365,
  )
  plan.change_settings(Settings { ..plan.settings, start: 2099 * 12 + 9, wave_count: 12 })
  plan.move(app_named(plan, "Ledger"), 11)

  // Ledger moves in July 2102, and leaves a year later.
  tab = open_plan(plan)
  expect rows_in(tab, "Notices") == ["Granite | 31 Dec 2108 | 2,010 | 31 Dec 2109"]
  expect figure(tab, "moves") == "$100,000,000" and total_of(tab) == "$100,435,000"
}
