// A plan that's small enough to cost by hand, and the steps that the page tests share.
import clock { FakeClock }
import json
import random
import test_tabs { BrowserTab, css, open_blank_tab, role, wait }
import time
import ./rules/estate { App, AppId, Settings, Wave }
import ./rules/fixtures { add_app, add_link, add_server, blank, start }
import ./rules/plan { Plan }

// The budget is the 36 months from January 2027.
// - Granite is emptied in month 12, misses its renewal in month 7, and so runs for 19 months.
// - Slate runs for all 36, since Maps never leaves.
// - Payroll's traffic costs $200 for 3 months, and that of Maps costs $50 for 33.
pub fn small_plan() -> Plan {
  var plan = blank()
  payroll = add_app(edit plan, "Payroll", hosting: 400)
  pensions = add_app(edit plan, "Pensions", hosting: 300)
  ledger = add_app(edit plan, "Ledger", hosting: 200, wave: 1)
  archive = add_app(edit plan, "Archive", hosting: 50, wave: 4)
  maps = plan.add_app(App { name: "Maps", hosting: 100, ready: start + 6 })
  plan.bind(payroll, [pensions], 0)
  add_server(
    edit plan,
    "Granite",
    5000,
    [payroll, pensions, ledger, archive],
    renews_after: 7,
    term: 12,
  )
  add_server(edit plan, "Slate", 1000, [maps], renews_after: 4, term: 6)
  add_link(edit plan, payroll, ledger, 2000)
  add_link(edit plan, maps, ledger, 500)
  plan
}

// Three years and eight waves from January 2027. Ledger's new hosting is $1,000 a month, and it's
// alone on Granite, which costs $12,000 and renews each year from the 15th of this month.
pub fn ledger_plan(wave: Wave, renews_after: Int) -> Plan {
  var plan = blank()
  plan.change_settings(Settings { ..plan.settings, wave_count: 8 })
  ledger = add_app(edit plan, "Ledger", hosting: 1000, wave: wave)
  add_server(edit plan, "Granite", 12_000, [ledger], renews_after: renews_after, term: 12)
  plan
}

// Wave 0 is Q2 2027. Granite holds both applications, and renews each year from 15 January 2028.
pub fn granite_plan(ledger: Wave?, payroll: Wave?) -> Plan {
  var plan = Plan(Settings { start: start + 3, years: 3, wave_count: 8 })
  apps = [
    add_app(edit plan, "Ledger", hosting: 1000, wave: ledger),
    add_app(edit plan, "Payroll", hosting: 2000, wave: payroll),
  ]

  add_server(edit plan, "Granite", 12_000, apps, renews_after: 12, term: 12)
  plan
}

// Three years and eight waves from April 2027. Slate costs $1,000 a month, and renews every three
// years from the 15th of the month that's this many after January 2027. It has nothing on it.
pub fn slate_plan(renews_after: Int) -> Plan {
  var plan = blank()
  plan.change_settings(Settings { ..plan.settings, start: start + 3, wave_count: 8 })
  add_server(edit plan, "Slate", 1000, [], renews_after: renews_after, term: 36)
  plan
}

// A clock for a page test that doesn't start on 1 March 2027.
pub fn clock_at(moment: Str) -> FakeClock {
  FakeClock { ms: (time.parse(moment) else panic("that's a moment")).ms() }
}

// No quarter of these plans has begun, so a suggestion may move any card.
pub fn clock_on_the_eve() -> FakeClock { clock_at("2026-12-31T09:00:00Z") }

pub fn open_plan(plan: Plan) -> BrowserTab {
  tab = open_blank_tab()
  tab.visit("/")
  tab.store(:unsent, "plan", json.encode(plan))
  tab.reload()
  tab
}

pub fn open_file(tab: BrowserTab, contents: [u8]) {
  tab.add_file("plan.json", "application/json", contents)
  tab.type(css("input[type=file]"), "plan.json")
  wait(1s)
}

pub fn stored_plan(tab: BrowserTab) -> Plan {
  json.try_decode<Plan>(tab.stored(:unsent, "plan") else "") else panic("no plan was saved")
}

// The applications in each column, from "Not scheduled" on.
pub fn board_of(tab: BrowserTab) -> List<Text> {
  List.filled_by(tab.count(css(".column")), i => tab.texts(css("#column-{i} .name")).join(", "))
}

// Lifts a card with the keyboard, and carries it this many columns to the right without dropping
// it.
pub fn carry(tab: BrowserTab, card: Str, columns: Int) {
  tab.press_in("Move {card}", "space")
  for _ in 0..columns.abs() {
    tab.press(if columns > 0 { "right" } else { "left" })
  }
}

pub fn move_card(tab: BrowserTab, card: Str, columns: Int) {
  carry(tab, card, columns)
  tab.press("space")
}

// What the board says of pins, from "Not scheduled" on.
pub fn pins_of(tab: BrowserTab) -> List<Text> { tab.texts(css(".column .pinned")) }

pub fn total_of(tab: BrowserTab) -> Text { tab.texts(css("#total dd"))[0] }

// Each suggestion's headline, and then its saving.
pub fn offers(tab: BrowserTab) -> List<Text> { tab.texts(css("#suggestions li > :is(p, .amount)")) }

// Chooses something in a field that takes several.
pub fn pick(tab: BrowserTab, field: Str, name: Str) {
  tab.type(field, name)
  tab.click(role(:option, name))
  tab.press("tab")
}

// Presses and lets go in one place, as a hand does, so it misses a button that moves meanwhile.
pub fn click_slowly(tab: BrowserTab, target: Str) {
  box = tab.bounding_box(target)
  tab.point_at(target, box.width / 2.0, box.height / 2.0)
  tab.pointer_down()
  wait(200ms)
  tab.pointer_up()
}

// A form's field, for one whose label has a hint in it too.
pub fn field(name: Str) -> Text { css("[name={name}]") }

// A table's rows, each with a bar between its cells.
pub fn rows_of(tab: BrowserTab) -> List<Text> {
  List.filled_by(
    tab.count(css("tbody tr")),
    i => tab.texts(css("tbody tr:nth-of-type({i + 1}) > *")).join(" | "),
  )
}

// A large department: 200 applications on 60 servers, with 300 links and a ten-year budget.
// Nearly all of them have some fallback, notice or move cost.
pub fn large_plan() -> Plan {
  var plan = blank(), rng = random.new(1), apps = List<AppId>()
  plan.change_settings(Settings { ..plan.settings, wave_count: 12, wave_size: 25, years: 10 })
  for i in 0..200 {
    apps.push(
      add_app(
        edit plan,
        "App {i}",
        hosting: rng.below(3000),
        wave: Wave.of(rng.below(14)),
        fallback: i % 13,
        move_cost: i * 100,
      )
    )
  }

  for i in 0..60 {
    residents = apps.filter(id => Int(id) % 60 == i)
    add_server(
      edit plan,
      "Host {i}",
      2000 + rng.below(20_000),
      residents,
      renews_after: rng.below(24),
      term: 12,
      notice: i * 6,
    )
  }

  for i in 0..300 {
    add_link(edit plan, apps[i % 200], apps[(i + 1 + i / 200 * 6) % 200], 1 + rng.below(9000))
  }

  plan
}
