// Short ways to build a plan in a test. Every plan here starts in January 2027.
import time
import ./contract { Contract, Term }
import ./estate { Amount, App, AppId, Gigabytes, Link, Name, Server, ServerId, Settings, Wave }
import ./plan { Plan }

pub const start = 2027 * 12

// Traffic costs a tenth of a dollar for each gigabyte, and the budget runs for 36 months.
pub fn blank() -> Plan { Plan(Settings { start, years: 3, gigabyte_price: 0.1 }) }

pub fn add_app(edit plan: Plan, name: Name, hosting: Amount = 0, wave: Wave? = none) -> AppId {
  id = plan.add_app(App { name, hosting })
  plan.move(id, wave)
  id
}

// The contract first renews this many months after the start.
pub fn add_server(
  edit plan: Plan,
  name: Name,
  cost: Amount,
  apps: [AppId],
  renews_after: Int = 0,
  term: Term = 1,
) -> ignorable ServerId {
  first_day = time.Date { year: 2027, month: 1, day: 15 }
  renews_on = first_day.plus_months(renews_after) else panic("that's a date")
  plan.save_server(none, Server { name, cost, contract: Contract { renews_on, term }, apps })
}

pub fn add_link(edit plan: Plan, from: AppId, to: AppId, volume: Gigabytes) {
  _ = plan.save_link(none, Link { from, to, volume })
}
