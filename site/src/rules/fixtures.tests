// Short ways to build a plan in a test. Every plan here starts in January 2027.
import time
import ./calendar { Day }
import ./contract { Contract, NoticeDays, RenewalDate, Term }
import ./estate { Amount, App, AppId, Fallback, Gigabytes, Link, Server, ServerId, Settings, Wave }
import ./names { Name }
import ./plan { Plan }

pub const start = 2027 * 12

// The day that a page test's clock starts on.
pub const today: Day = time.Date { year: 2027, month: 3, day: 1 }

// The last day on which no quarter of the plan has begun.
pub const eve: Day = time.Date { year: 2026, month: 12, day: 31 }

// A generated day, counted from that one. It may be before the first wave, or after the last.
pub type Days = Int where -100 <= it <= 600

pub fn day(days: Days) -> Day { eve.plus_days(days) else panic("that's a date") }

// Traffic costs a tenth of a dollar for each gigabyte, and the budget runs for 36 months.
pub fn blank() -> Plan { Plan(Settings { start, years: 3, gigabyte_price: 0.1 }) }

pub fn add_app(
  edit plan: Plan,
  name: Name,
  hosting: Amount = 0,
  wave: Wave? = none,
  fallback: Fallback? = none,
  move_cost: Amount = 0,
) -> AppId {
  id = plan.add_app(App { name, hosting, fallback, move_cost })
  plan.move(id, wave)
  id
}

pub fn pin(edit plan: Plan, id: AppId) {
  plan.update_app(id, App { ..plan.apps[id], is_pinned: true })
}

pub fn set_fallback(edit plan: Plan, id: AppId, fallback: Fallback) {
  plan.update_app(id, App { ..plan.apps[id], fallback })
}

// The contract first renews this many months after the start.
pub fn add_server(
  edit plan: Plan,
  name: Name,
  cost: Amount,
  apps: [AppId],
  renews_after: Int = 0,
  term: Term = 1,
  notice: NoticeDays = 0,
) -> ignorable ServerId {
  first_day = time.Date { year: 2027, month: 1, day: 15 }
  renews_on = first_day.plus_months(renews_after) else panic("that's a date")
  plan.save_server(none, Server {
    name,
    cost,
    contract: Contract { renews_on, term, notice },
    apps,
  })
}

pub fn date(text: Str) -> RenewalDate { time.Date.parse(text) else panic("that's a date") }

// Every server gets this much notice.
pub fn set_notice(edit plan: Plan, notice: NoticeDays) {
  for id, server in copy plan.servers {
    _ = plan.save_server(id, Server { ..server, contract: Contract { ..server.contract, notice } })
  }
}

pub fn add_link(edit plan: Plan, from: AppId, to: AppId, volume: Gigabytes) {
  _ = plan.save_link(none, Link { from, to, volume })
}

// The makings of a generated plan. It has six applications, so servers and traffic often overlap.
pub type Which = Int where 0 <= it < 6
pub type Cost = Int where 0 <= it <= 5000
pub type DayOfMonth = Int where 1 <= it <= 31

pub type Step =
  | host(Which, Cost)
  | wait_until(Which, Which)
  | keep_copy(Which, Fallback?)
  | price_move(Which, Cost)
  | usually_keep(Fallback)
  | server(Cost, List<Which>, renews_after: i8, Term)
  | need_notice(Which, NoticeDays, day: DayOfMonth)
  | link(Which, Which, Gigabytes)
  | move(Which, Which?)
  | bind(Which, Which)
  | limit_waves(Which)
  | pin(Which)

pub fn build(steps: [Step]) -> Plan {
  var plan = blank()
  ids = List.filled_by(6, i => add_app(edit plan, "App {i}", hosting: 100 * i))
  for step in steps {
    match step {
      :host(app, hosting) => plan.update_app(ids[app], App { ..plan.apps[ids[app]], hosting })
      :wait_until(app, wave) =>
        plan.update_app(ids[app], App { ..plan.apps[ids[app]], ready: start + 3 * wave })
      :keep_copy(app, fallback) =>
        plan.update_app(ids[app], App { ..plan.apps[ids[app]], fallback })
      :price_move(app, move_cost) =>
        plan.update_app(ids[app], App { ..plan.apps[ids[app]], move_cost })
      :usually_keep(usual_fallback) =>
        plan.change_settings(Settings { ..plan.settings, usual_fallback })
      :server(cost, apps, renews_after, term) => {
        residents = Set.of(apps.map(app => ids[app])).keys()
        add_server(edit plan, "Server", cost, residents, renews_after: renews_after / 4, term: term)
      }
      :need_notice(which, notice, day_of_month) => {
        if plan.servers.is_empty() { continue }
        id = plan.servers.keys()[which % plan.servers.size]
        var server = copy plan.servers[id]
        server.contract.notice = notice
        server.contract.renews_on = server.contract.renews_on.with_day(day_of_month)
        _ = plan.save_server(id, server)
      }
      :link(from, to, volume) => add_link(edit plan, ids[from], ids[to], volume) catch :same_ends
        | :pair_taken {}
      :move(app, wave) => plan.move(ids[app], wave)
      :bind(app, partner) => plan.bind(ids[app], [ids[partner]], plan.wave_of(ids[partner]))
      :limit_waves(size) => plan.change_settings(Settings { ..plan.settings, wave_size: size + 1 })
      :pin(app) => pin(edit plan, ids[app])
    }
  }

  plan
}
