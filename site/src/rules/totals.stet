// What a plan costs over its whole budget. These multiply where the monthly bills would add, which
// makes them quick enough to try on thousands of moves, and they're proved to come to the same.
import ./bills { charged }
import ./calendar { Month }
import ./charges {
  crossing, hosting_charge, link_charge, link_price, move_charge, never_month, server_charge,
  switch_off,
}
import ./estate { AppId, Link, Server, Settings }
import ./plan { Plan }

// What a monthly price comes to over the months of the budget that are in `from..until`.
fn price_between(settings: Settings, price: Int, from: Int, until: Int) -> Int {
  claim result == settings.months().sum(month => if from <= month < until { price } else { 0 })

  proof steady_sum(settings.months(), settings.start, price, from, until)
  price * max(0, min(until, settings.end()) - max(from, settings.start))
}

proof fn steady_sum(months: [Month], first: Int, price: Int, from: Int, until: Int) {
  require every i, month in months { month == first + i }
  claim months.sum(month => if from <= month < until { price } else { 0 })
    == price * max(0, min(until, first + months.size) - max(from, first))

  if months.size > 0 {
    steady_sum(months[..months.size - 1], first, price, from, until)
  }
}

pub fn server_total(plan: Plan, server: Server) -> Int {
  claim result == plan.settings.months().sum(month => server_charge(plan, server, month))

  price_between(plan.settings, server.cost, 0, switch_off(plan, server) else never_month)
}

pub fn hosting_total(plan: Plan, id: AppId) -> Int {
  claim result == plan.settings.months().sum(month => hosting_charge(plan, id, month))

  price = plan.apps.get(id)?.hosting else 0
  price_between(plan.settings, price, plan.move_month(id) else never_month, never_month)
}

pub fn move_total(plan: Plan, id: AppId) -> Int {
  claim result == plan.settings.months().sum(month => move_charge(plan, id, month))

  // The budget has a scheduled move exactly once, however late its wave is, and no other.
  claim result == if plan.wave_of(id) is none { 0 } else { plan.apps[id].move_cost }

  price = plan.apps.get(id)?.move_cost else 0
  month = plan.move_month(id) else never_month
  price_between(plan.settings, price, month, month + 1)
}

// Adding up each month's moves comes to the cost of those that are scheduled.
pub proof fn each_move_is_paid_once(plan: Plan) {
  spec months = plan.settings.months()
  claim months.sum(month => plan.apps.keys().sum(id => move_charge(plan, id, month)))
    == plan.apps.keys()
      .sum(id => if plan.wave_of(id) is none { 0 } else { plan.apps[id].move_cost })

  prove every id in plan.apps.keys() {
    move_total(plan, id) == months.sum(month => move_charge(plan, id, month))
  }

  swap_sums(plan.apps.keys(), months, (id, month) => move_charge(plan, id, month))
}

pub fn link_total(plan: Plan, link: Link) -> Int {
  claim result == plan.settings.months().sum(month => link_charge(plan, link, month))

  (from, until) = crossing(plan, link)
  price_between(plan.settings, link_price(plan.settings, link), from, until)
}

pub fn total_cost(plan: Plan) -> Int {
  claim result == plan.settings.months().sum(month => charged(plan, month))

  old_hosting = plan.servers.values().sum(server => server_total(plan, server))
  new_hosting = plan.apps.keys().sum(id => hosting_total(plan, id))
  traffic = plan.links.values().sum(link => link_total(plan, link))
  moves = plan.apps.keys().sum(id => move_total(plan, id))

  spec months = plan.settings.months()
  prove old_hosting
    == plan.servers.values().sum(server => months.sum(month => server_charge(plan, server, month)))
  prove new_hosting
    == plan.apps.keys().sum(id => months.sum(month => hosting_charge(plan, id, month)))
  prove traffic
    == plan.links.values().sum(link => months.sum(month => link_charge(plan, link, month)))
  prove moves == plan.apps.keys().sum(id => months.sum(month => move_charge(plan, id, month)))
  proof by_item_or_by_month(plan)

  old_hosting + new_hosting + traffic + moves
}

// Adding up each item's months comes to the same as adding up each month's items.
proof fn by_item_or_by_month(plan: Plan) {
  spec months = plan.settings.months()
  spec servers = plan.servers.values()
  spec apps = plan.apps.keys()
  spec links = plan.links.values()
  claim months.sum(month => charged(plan, month))
    == servers.sum(server => months.sum(month => server_charge(plan, server, month)))
      + apps.sum(id => months.sum(month => hosting_charge(plan, id, month)))
      + links.sum(link => months.sum(month => link_charge(plan, link, month)))
      + apps.sum(id => months.sum(month => move_charge(plan, id, month)))

  swap_four_sums(
    months,
    servers,
    apps,
    links,
    (server, month) => server_charge(plan, server, month),
    (id, month) => hosting_charge(plan, id, month),
    (link, month) => link_charge(plan, link, month),
    (id, month) => move_charge(plan, id, month),
  )
}

// This is stated apart from the charges, whose own claims would only slow the search.
proof fn swap_four_sums<A: Exact, B: Exact, C: Exact>(
  months: [Month],
  xs: [A],
  ys: [B],
  zs: [C],
  f: fn(A, Month) -> Int,
  g: fn(B, Month) -> Int,
  h: fn(C, Month) -> Int,
  k: fn(B, Month) -> Int,
) {
  claim months.sum(
    month => xs.sum(x => f(x, month))
      + ys.sum(y => g(y, month))
      + zs.sum(z => h(z, month))
      + ys.sum(y => k(y, month))
  )
    == xs.sum(x => months.sum(month => f(x, month)))
      + ys.sum(y => months.sum(month => g(y, month)))
      + zs.sum(z => months.sum(month => h(z, month)))
      + ys.sum(y => months.sum(month => k(y, month)))

  swap_sums(xs, months, f)
  swap_sums(ys, months, g)
  swap_sums(zs, months, h)
  swap_sums(ys, months, k)
}

proof fn swap_sums<T: Exact>(items: [T], months: [Month], charge: fn(T, Month) -> Int) {
  claim items.sum(item => months.sum(month => charge(item, month)))
    == months.sum(month => items.sum(item => charge(item, month)))
}

// Pinning or unpinning changes no switch-off, no month's bill and no total.
pub proof fn pins_change_no_cost(before: Plan, after: Plan) {
  require after.differs_only_in_pins(before)
  claim every _, server in before.servers {
    switch_off(after, server) == switch_off(before, server)
  }

  claim every month: Month { charged(after, month) == charged(before, month) }
  claim total_cost(after) == total_cost(before)

  prove every id: AppId {
    after.wave_of(id) == before.wave_of(id) and after.fallback_of(id) == before.fallback_of(id)
  }

  prove every month: Month { charged(after, month) == charged(before, month) } by {
    prove every server in before.servers.values() {
      server_charge(after, server, month) == server_charge(before, server, month)
    }

    prove every id in before.apps.keys() {
      hosting_charge(after, id, month) == hosting_charge(before, id, month)
        and move_charge(after, id, month) == move_charge(before, id, month)
    }

    prove every link in before.links.values() {
      link_charge(after, link, month) == link_charge(before, link, month)
    }
  }
}
