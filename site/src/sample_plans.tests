// The plans that the page tests share. Unless a test sets its own clock, today is 1 March 2027.
import random
import ./rules/calendar { Quarter }
import ./rules/contract { Contract, NoticeDays, Term }
import ./rules/estate { Amount, App, AppId, Fallback, Server, Settings, Wave }
import ./rules/fixtures { add_app, add_link, add_server, blank, date, start }
import ./rules/plan { Plan }

// Three years and eight waves of five, with nothing in them yet.
pub fn empty_plan(first_wave: Str = "Q2 2027") -> Plan {
  Plan(Settings { start: quarter_named(first_wave), years: 3, wave_count: 8 })
}

// Granite costs $12,000 a month, and holds each of the two applications that's given a column.
// Ledger's new hosting is $1,000 a month, and Payroll's is $2,000.
pub fn granite_plan(
  ledger: Str? = none,
  payroll: Str? = none,
  ledger_fallback: Fallback? = none,
  ledger_move_cost: Amount = 0,
  renews_on: Str = "2028-01-15",
  term: Term = 12,
  notice: NoticeDays = 0,
  first_wave: Str = "Q2 2027",
) -> Plan {
  var plan = empty_plan(first_wave: first_wave)
  if ledger is some(column) {
    app = App {
      name: "Ledger",
      hosting: 1000,
      fallback: ledger_fallback,
      move_cost: ledger_move_cost,
    }

    place(edit plan, app, column)
  }

  if payroll is some(column) {
    place(edit plan, App { name: "Payroll", hosting: 2000 }, column)
  }

  contract = Contract { renews_on: date(renews_on), term, notice }
  granite = Server { name: "Granite", cost: 12_000, contract, apps: plan.apps.keys() }
  _ = plan.save_server(none, granite)
  plan
}

// An application and a server whose names can't be seen, as a file may have.
pub fn plan_with_invisible_names() -> Plan {
  var plan = granite_plan(ledger: "Q2 2027", payroll: "Q2 2028")
  _ = add_app(edit plan, "\u{200e}")
  add_server(edit plan, "\u{ad}", 500, [], renews_after: 5, term: 12)
  plan
}

// Slate costs $1,000 a month, renews every three years, and has nothing on it.
pub fn empty_server_plan(renews_on: Str, notice: NoticeDays = 0) -> Plan {
  var plan = empty_plan()
  contract = Contract { renews_on: date(renews_on), term: 36, notice }
  _ = plan.save_server(none, Server { name: "Slate", cost: 1000, contract })
  plan
}

// Adds an application to the column that has this heading, such as "Q2 2027" or "Not scheduled".
pub fn place(edit plan: Plan, app: App, column: Str) -> ignorable AppId {
  id = plan.add_app(app)
  if column != "Not scheduled" {
    months = quarter_named(column) - plan.settings.start
    plan.move(id, Wave.of(months / 3) else panic("{column} isn't on the board"))
  }

  id
}

fn quarter_named(name: Str) -> Quarter {
  [quarter, year] =
    name[1..].words().list().filter_map(word => word.to_int()) else panic("{name} isn't a quarter")
  Quarter.of(year * 12 + (quarter - 1) * 3) else panic("{name} isn't in this century")
}

pub fn app_named(plan: Plan, name: Str) -> AppId {
  plan.apps.keys().first_where(id => plan.name_of(id) == name) else panic("there's no {name}")
}

// This one is small enough to cost by hand. The budget is the 36 months from January 2027.
// - Granite is emptied in month 12, misses its renewal in month 7, and so runs for 19 months.
// - Slate runs for all 36, since Maps never leaves.
// - Payroll's traffic costs $200 for 3 months, and that of Maps costs $50 for 33.
pub fn small_plan() -> Plan {
  var plan = blank()
  payroll = add_app(edit plan, "Payroll", hosting: 400)
  pensions = add_app(edit plan, "Pensions", hosting: 300)
  ledger = add_app(edit plan, "Ledger", hosting: 200, wave: 1)
  archive = add_app(edit plan, "Archive", hosting: 50, wave: 4)
  maps = plan.add_app(App { name: "Maps", hosting: 100, ready: start + 6 })
  plan.bind(payroll, [pensions], 0)
  add_server(
    edit plan,
    "Granite",
    5000,
    [payroll, pensions, ledger, archive],
    renews_after: 7,
    term: 12,
  )
  add_server(edit plan, "Slate", 1000, [maps], renews_after: 4, term: 6)
  add_link(edit plan, payroll, ledger, 2000)
  add_link(edit plan, maps, ledger, 500)
  plan
}

// A large department: 200 applications on 60 servers, with 300 links and a ten-year budget.
// Nearly all of them have some fallback, notice or move cost.
pub fn large_plan() -> Plan {
  var plan = blank(), rng = random.new(1), apps = List<AppId>()
  plan.change_settings(Settings { ..plan.settings, wave_count: 12, wave_size: 25, years: 10 })
  for i in 0..200 {
    apps.push(
      add_app(
        edit plan,
        "App {i}",
        hosting: rng.below(3000),
        wave: Wave.of(rng.below(14)),
        fallback: i % 13,
        move_cost: i * 100,
      )
    )
  }

  for i in 0..60 {
    residents = apps.filter(id => Int(id) % 60 == i)
    add_server(
      edit plan,
      "Host {i}",
      2000 + rng.below(20_000),
      residents,
      renews_after: rng.below(24),
      term: 12,
      notice: i * 6,
    )
  }

  for i in 0..300 {
    add_link(edit plan, apps[i % 200], apps[(i + 1 + i / 200 * 6) % 200], 1 + rng.below(9000))
  }

  plan
}
