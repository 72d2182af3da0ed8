// How notice and fallback decide the day that a server goes off. Today is 1 March 2027.
import test_tabs { css }
import ./helpers {
  enter, fates, figure, move_card, offers, open_plan, rows_in, stragglers_of, total_of,
}
import ./rules/estate { App, Settings }
import ./rules/fixtures { add_link }
import ./sample_plans { app_named, granite_plan, place }

with test_tabs

test "one more day of notice costs a year, unless Ledger moves a quarter sooner" {
  tab = open_plan(granite_plan(ledger: "Q1 2028", notice: 14))
  expect fates(tab) == ["15 Jan 2028"] and total_of(tab) == "$135,000"
  expect rows_in(tab, "Notices") == ["Granite | 1 Jan 2028 | 0 | 15 Jan 2028"]

  enter(tab, "Edit Granite", "notice", "15")
  expect fates(tab) == ["15 Jan 2029"] and total_of(tab) == "$279,000"
  expect offers(tab) == ["Move Ledger to Q4 2027", "−$141,000"]
}

test "one more month of fallback does too" {
  tab = open_plan(granite_plan(ledger: "Q3 2027", ledger_fallback: 3, notice: 90))
  expect rows_in(tab, "Notices") == ["Granite | 17 Oct 2027 | 16 | 15 Jan 2028"]
  expect total_of(tab) == "$141,000" and figure(tab, "overlap") == "$72,000"

  enter(tab, "Edit Ledger", "fallback", "4")
  expect fates(tab) == ["15 Jan 2029"] and total_of(tab) == "$285,000"
  expect offers(tab) == ["Move Ledger to Q2 2027", "−$141,000"]
}

test "a notice day that's met in a leap year is missed in the next" {
  tab = open_plan(granite_plan(ledger: "Q1 2028", renews_on: "2028-03-31", notice: 90))
  expect rows_in(tab, "Notices") == ["Granite | 1 Jan 2028 | 0 | 31 Mar 2028"]
  move_card(tab, "Ledger", 4)
  expect fates(tab) == ["31 Mar 2030"]
}

test "a monthly contract runs on through its notice" {
  tab = open_plan(granite_plan(ledger: "Q2 2027", renews_on: "2027-03-31", term: 1, notice: 90))
  expect rows_in(tab, "Notices") == ["Granite | 1 Apr 2027 | 0 | 30 Jun 2027"]
  expect figure(tab, "old-hosting") == "$24,000"
}

test "the usual fallback makes a straggler of the first to move, and changes no traffic" {
  var plan = granite_plan(ledger: "Q2 2027", notice: 90)
  plan.change_settings(Settings { ..plan.settings, usual_fallback: 6 })
  payroll = place(edit plan, App { name: "Payroll", hosting: 2000, fallback: 0 }, "Q3 2027")
  plan.host_on(payroll, plan.servers.keys())
  add_link(edit plan, app_named(plan, "Ledger"), payroll, 10_000)

  tab = open_plan(plan)
  expect figure(tab, "traffic") == "$2,700" and total_of(tab) == "$212,700"
  expect fates(tab) == ["15 Jan 2028"] and tab.count(css("#stragglers li")) == 0

  enter(tab, "Settings", "usual_fallback", "7")
  expect figure(tab, "traffic") == "$2,700" and total_of(tab) == "$356,700"
  expect fates(tab) == ["15 Jan 2029"]
  expect stragglers_of(tab) == ["Ledger keeps Granite on longer", "$144,000"]

  tab.click("Undo")
  expect total_of(tab) == "$212,700"
}

test "the latest plan, with the longest fallback, notice and term, can be worked on" {
  var plan = granite_plan(
    ledger: "Not scheduled",
    ledger_fallback: 12,
    ledger_move_cost: 100_000_000,
    renews_on: "2099-12-31",
    term: 120,
    notice: 365,
  )
  plan.change_settings(Settings { ..plan.settings, start: 2099 * 12 + 9, wave_count: 12 })
  plan.move(app_named(plan, "Ledger"), 11)

  // Ledger moves in July 2102, and leaves a year later.
  tab = open_plan(plan)
  expect rows_in(tab, "Notices") == ["Granite | 31 Dec 2108 | 2,010 | 31 Dec 2109"]
  expect figure(tab, "moves") == "$100,000,000" and total_of(tab) == "$100,435,000"
}
