import time
import ./estate { AppId, Server }
import ./fixtures { Step, build, start }
import ./totals { total_cost }

// Whether the server was empty on the notice day of its renewal in this month.
fn could_give_notice(server: Server, month: Int, left_on: Map<AppId, time.Date>) -> Bool {
  renewal = the_first_of(month).with_day(server.contract.renews_on.day)
  server.apps.all(
    id => left_on.get(id) is some(left)
      and time.days_between(left, renewal) >= server.contract.notice
  )
}

fn the_first_of(month: Int) -> time.Date {
  time.Date.of(month / 12, month % 12 + 1, 1) else panic("that's a date")
}

// Lives through the plan a month at a time, and decides at each renewal whether to sign again. It
// shares no arithmetic with the real bills.
fn live_through(plan: Plan) -> List<Bill> {
  servers = plan.servers.values()
  var renewals =
    servers.map(it => Int(it.contract.renews_on.year) * 12 + it.contract.renews_on.month - 1)
  var is_on = servers.map(_ => true), moved = Set<AppId>(), bills = List<Bill>()
  var left_on = Map<AppId, time.Date>()
  for month in start - 40..start + 36 {
    var due = Bill {}
    for id, app in plan.apps {
      if plan.wave_of(id) is some(wave) and month == start + 3 * wave {
        moved.add(id)
        due.moves += app.move_cost
        left_on[id] = the_first_of(month + (app.fallback else plan.settings.usual_fallback))
      }

      if moved.has(id) { due.new_hosting += app.hosting }
    }

    for i, server in servers {
      gone = server.apps.count(id => moved.has(id))
      if month == renewals[i] {
        if could_give_notice(server, month, left_on) { is_on[i] = false }
        renewals[i] += server.contract.term
      }

      if is_on[i] { due.old_hosting += server.cost }
      if is_on[i] and gone > 0 { due.vacated += server.cost * gone / server.apps.size }
    }

    for _, link in plan.links {
      if moved.has(link.from) != moved.has(link.to) { due.traffic += (link.volume + 5) / 10 }
    }

    if month >= start { bills.push(due) }
  }

  bills
}

test "the bills are what someone living through the plan would pay" (steps: List<Step>) {
  plan = build(steps)
  lived = live_through(plan)
  expect monthly_bills(plan) == lived
  expect add_up(lived).total() == total_cost(plan)
}
