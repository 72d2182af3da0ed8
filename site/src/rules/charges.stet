// What each server, application and link is charged in one month.
import time
import ./calendar { Month, first_day, month_of }
import ./estate { AppId, Link, Server, Settings }
import ./plan { Plan }

// The month in which a server's last application leaves, or none if one of them never does. One
// that has none has been empty all along, even before the plan starts.
pub fn emptied_in(plan: Plan, server: Server) -> Month? {
  claim if result is some(month) {
    if server.apps.is_empty() {
      month == 0
    } else {
      plan.settings.start <= month < plan.settings.start + 48
    }
  }

  claim every month: Size {
    is_needed(plan, server, month) == not (result is some(emptied) and emptied <= month)
  }

  var last: Month = 0
  for id in server.apps { last = max(last, try plan.leave_month(id)) }
  last
}

// By this month, every plan has made its last move and switched off its last server.
pub const long_run: Month = 2200 * 12

// The month in which a server is switched off, which is the first that it isn't billed for.
pub fn switch_off(plan: Plan, server: Server) -> Int? {
  claim (result is none) == server.apps.any(id => plan.wave_of(id) is none)
  claim if result is some(off) { off <= long_run }

  // Nobody signs for another term of a server that has nothing on it.
  claim if server.apps.is_empty() { result == month_of(server.contract.renews_on) }

  // It's off at the first renewal that notice can be given for, and at no other time.
  claim if result is some(off) { can_end_in(plan, server, off) }
  claim every month: Month {
    if can_end_in(plan, server, month) { result is some(off) and off <= month }
  }

  // Notice never has to be given while an application, or its old copy, is still on the server.
  claim if result is some(off) {
    every id in server.apps {
      leaves_in_time(plan, id, server.contract.date_in(off), server.contract.notice)
    }
  }

  // With no notice or fallback, it's the first renewal by which every application has moved.
  claim if server.contract.notice == 0 and server.apps.all(id => plan.fallback_of(id) == 0) {
    every month: Month {
      if server.contract.renews_in(month) {
        (result is some(off) and off <= month) == server.apps.all(id => plan.has_moved(id, month))
      }
    }
  }

  server.contract.first_exit(try emptied_in(plan, server))
}

// Whether an application's fallback is over at least this many days before that date.
spec fn leaves_in_time(plan: Plan, id: AppId, date: time.Date, days: Int) -> Bool {
  wave = plan.wave_of(id) else return false
  fallback = plan.apps.get(id)?.fallback else plan.settings.usual_fallback
  time.days_between(first_day(plan.settings.start + 3 * wave + fallback), date) >= days
}

// A server keeps costing money until its last application leaves and its paid term ends.
pub fn server_charge(plan: Plan, server: Server, month: Month) -> Int {
  spec could_have_ended = any renewal in 0..=month { can_end_in(plan, server, renewal) }

  claim result == if could_have_ended { 0 } else { server.cost }

  // The budget never counts on a saving from a server that's in use, or that's already paid for.
  claim if server.apps.any(id => not plan.has_left(id, month)) { result == server.cost }
  claim if month < month_of(server.contract.renews_on) { result == server.cost }

  if switch_off(plan, server) is some(off) and off <= month { 0 } else { server.cost }
}

// Whether the contract renews in this month, and the server is empty on that renewal's notice day.
spec fn can_end_in(plan: Plan, server: Server, month: Int) -> Bool {
  server.contract.renews_in(month)
    and not is_needed(plan, server, month_of(server.contract.notice_day(month)))
}

spec fn is_needed(plan: Plan, server: Server, month: Int) -> Bool {
  server.apps.any(id => not plan.has_left(id, month))
}

// The part of a server's charge that's for applications which have moved, in equal shares. That
// includes any whose old copy is still kept there as a fallback.
pub fn vacated_charge(plan: Plan, server: Server, month: Month) -> Int {
  claim 0 <= result <= server_charge(plan, server, month)

  // It's the movers' share, less any fraction of a unit. So it's nothing until one of them moves.
  spec movers = server.apps.count(id => plan.has_moved(id, month))
  claim if movers == 0 {
    result == 0
  } else {
    0 <= server_charge(plan, server, month) * movers - result * server.apps.size < server.apps.size
  }

  if server.apps.is_empty() { return 0 }
  gone = server.apps.count(id => plan.has_moved(id, month))
  server_charge(plan, server, month) * gone / server.apps.size
}

// New hosting is paid from the month of the move.
pub fn hosting_charge(plan: Plan, id: AppId, month: Month) -> Int {
  claim result == if plan.has_moved(id, month) { plan.apps[id].hosting } else { 0 }

  if plan.has_moved(id, month) and plan.apps.get(id) is some(app) { app.hosting } else { 0 }
}

// A move is paid for in its wave's first month.
pub fn move_charge(plan: Plan, id: AppId, month: Month) -> Int {
  spec is_moving = plan.has_moved(id, month) and not plan.has_moved(id, month - 1)
  claim result == if is_moving { plan.apps[id].move_cost } else { 0 }

  if plan.move_month(id) == month and plan.apps.get(id) is some(app) { app.move_cost } else { 0 }
}

// What a month of this traffic costs while it crosses, to the nearest whole unit.
pub fn link_price(settings: Settings, link: Link) -> Int {
  claim (result * 10_000 - link.volume * settings.gigabyte_price.units).abs() <= 5000

  (link.volume * settings.gigabyte_price.units + 5000) / 10_000
}

// Traffic is charged only while its two ends are in different places.
pub fn link_charge(plan: Plan, link: Link, month: Month) -> Int {
  spec is_split = plan.has_moved(link.from, month) != plan.has_moved(link.to, month)
  claim result == if is_split { link_price(plan.settings, link) } else { 0 }

  // Two applications that move together never pay to talk to each other.
  claim if plan.wave_of(link.from) == plan.wave_of(link.to) { result == 0 }
  claim if plan.are_inseparable(link.from, link.to) { result == 0 }

  (from, until) = crossing(plan, link)
  if from <= month < until { link_price(plan.settings, link) } else { 0 }
}

// Stands for the month of a move that isn't scheduled.
pub const never_month = 9999 * 12

// The month in which a link starts to cross, and the one in which it stops. They're the same if it
// never does.
pub fn crossing(plan: Plan, link: Link) -> (Int, Int) {
  from = plan.move_month(link.from) else never_month
  to = plan.move_month(link.to) else never_month
  (min(from, to), max(from, to))
}
