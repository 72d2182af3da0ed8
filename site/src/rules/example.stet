// The made-up department that a first visit shows. Its plan is a fair first draft, with a few
// expensive mistakes left to find.
import time
import ./calendar { Quarter }
import ./contract { Contract, NoticeDays, RenewalDate, Term }
import ./estate { Amount, App, AppId, Fallback, Gigabytes, Link, Server, Settings, Wave }
import ./names { Name }
import ./plan { Plan }

pub fn example(start: Quarter) -> Plan {
  build(start) catch _ { panic("the example only names its own applications") }
}

fn build(start: Quarter) -> Plan {
  var plan = Plan(Settings { title: "Example: Department of Land and Water", start })

  website = app(edit plan, "Public website", 1400, 0, move_cost: 6000)
  email = app(edit plan, "Email", 2000, 0, fallback: 1, move_cost: 9000)
  intranet = app(edit plan, "Intranet", 700, 0)
  permits = app(edit plan, "Permits", 2900, 1, ready: 1, fallback: 2, move_cost: 18_000)
  payments = app(edit plan, "Payments", 1100, 1, fallback: 3, move_cost: 7500)
  grants = app(edit plan, "Grants", 2400, 1, move_cost: 12_000)
  floods = app(edit plan, "Flood alerts", 1700, 1, fallback: 3, move_cost: 8000)
  inspections = app(edit plan, "Inspections", 1900, 2)
  ledger = app(edit plan, "Ledger", 3800, 2, ready: 2, fallback: 3, move_cost: 24_000)
  maps = app(edit plan, "Map tiles", 2200, 2)
  payroll = app(edit plan, "Payroll", 4200, 3, ready: 3, move_cost: 30_000)
  pensions = app(edit plan, "Pensions", 5100, 3, move_cost: 22_000)
  registry = app(edit plan, "Land registry", 4600, 4, ready: 4, move_cost: 35_000)
  cases = app(edit plan, "Case files", 3100, none, move_cost: 15_000)
  microfiche = app(edit plan, "Microfiche index", 250, 5)
  archive = app(edit plan, "Records archive", 1800, none, ready: 4, fallback: 1, move_cost: 11_000)
  fleet = app(edit plan, "Fleet bookings", 300, none, move_cost: 2000)
  rooms = app(edit plan, "Room bookings", 150, none)
  plan.bind(permits, [payments], 1)
  plan.bind(payroll, [pensions], 3)

  server(
    edit plan,
    "Granite",
    34_000,
    [payroll, pensions, ledger, microfiche],
    renews_after: 10,
    term: 24,
    notice: 30,
  )
  server(
    edit plan,
    "Basalt",
    18_500,
    [permits, payments, grants, inspections, fleet],
    renews_after: 7,
    term: 12,
    notice: 30,
  )
  server(
    edit plan,
    "Flint",
    12_400,
    [registry, maps, floods],
    renews_after: 13,
    term: 12,
    notice: 30,
  )
  server(edit plan, "Marble", 9600, [cases, archive], renews_after: 16, term: 36, notice: 90)
  server(edit plan, "Slate", 7200, [website, permits, floods], renews_after: 1, term: 6, notice: 30)
  server(edit plan, "Quartz", 4300, [email, intranet, rooms], renews_after: 0, term: 3, notice: 14)

  link(edit plan, maps, registry, 64_000)
  link(edit plan, maps, floods, 22_000)
  link(edit plan, cases, archive, 41_000)
  link(edit plan, cases, inspections, 9000)
  link(edit plan, payroll, ledger, 12_000)
  link(edit plan, payroll, pensions, 30_000)
  link(edit plan, payments, ledger, 6000)
  link(edit plan, grants, ledger, 4000)
  link(edit plan, website, permits, 15_000)
  link(edit plan, rooms, email, 1000)
  plan
}

// `ready` is the first wave that the application could be in.
fn app(
  edit plan: Plan,
  name: Name,
  hosting: Amount,
  wave: Wave?,
  ready: Wave? = none,
  fallback: Fallback? = none,
  move_cost: Amount = 0,
) -> AppId {
  quarter = if ready is some(first) { Quarter.of(plan.settings.month_of_wave(first)) } else { none }
  id = plan.add_app(App { name, hosting, ready: quarter, fallback, move_cost })
  plan.move(id, wave)
  id
}

// The contract renews in the middle of the month that's `renews_after` months into the plan.
fn server(
  edit plan: Plan,
  name: Name,
  cost: Amount,
  apps: [AppId],
  renews_after: Int,
  term: Term,
  notice: NoticeDays,
) {
  month = plan.settings.start + renews_after
  renews_on = time.Date.of(month / 12, month % 12 + 1, 15) else panic("every month has a 15th")
  contract = Contract { renews_on, term, notice }
  _ = plan.save_server(none, Server { name, cost, contract, apps })
}

fn link(edit plan: Plan, from: AppId, to: AppId, volume: Gigabytes) {
  _ = plan.save_link(none, Link { from, to, volume })
}
