// What a plan comes to, beside the cost of moving nothing.
import ./bills { Bill, add_up, charged, monthly_bills }
import ./calendar { Month, month_of }
import ./charges { hosting_charge, link_charge, move_charge, server_charge }
import ./estate { AppId, Server, Wave }
import ./plan { Plan }
import ./totals { each_move_is_paid_once, total_cost }

pub data Forecast {
  start: Int,
  bills: List<Bill>,
  staying: List<Int>,  // Each month's bill if nothing moved.
  sum: Bill,
}

pub fn forecast_of(plan: Plan) -> Forecast {
  // The total at the top of the page is the one that prices a drag and checks a suggestion.
  claim result.sum.total() == total_cost(plan)
  claim result.start == plan.settings.start and result.bills == monthly_bills(plan)
  claim result.sum.old_hosting == result.bills.sum(each => each.old_hosting)
  claim result.sum.traffic == result.bills.sum(each => each.traffic)
  claim result.sum.moves == result.bills.sum(each => each.moves)
  claim result.sum.vacated == result.bills.sum(each => each.vacated)

  // Each scheduled move is paid for once, and no other is.
  claim result.sum.moves == plan.apps.keys()
    .sum(id => if plan.wave_of(id) is none { 0 } else { plan.apps[id].move_cost })

  // These are shown as "Running in two places", and as the saving on staying put.
  claim result.sum.overlap() == result.bills.sum(each => each.vacated + each.traffic)
  claim result.saving() == result.staying.sum() - total_cost(plan)

  // Staying put pays for every server that's in use, and for no new hosting, traffic or moves.
  claim result.staying.size == result.bills.size
  claim every i, month in plan.settings.months() {
    result.staying[i] == plan.servers.values().sum(server => cost_of_staying(server, month))
  }

  var unmoved = copy plan
  unmoved.clear_waves()
  prove every month in plan.settings.months() {
    charged(unmoved, month) == plan.servers.values().sum(server => cost_of_staying(server, month))
  } by {
    only_servers_are_charged(unmoved, plan, month)
  }

  bills = monthly_bills(plan)
  proof each_move_is_paid_once(plan)
  prove bills.sum(each => each.moves)
    == plan.settings.months().sum(month => plan.apps.keys().sum(id => move_charge(plan, id, month)))
  staying = monthly_bills(unmoved).map(bill => bill.total())
  Forecast { start: plan.settings.start, staying, sum: add_up(bills), bills }
}

// A server that has nothing on it is switched off whether or not anything moves.
spec fn cost_of_staying(server: Server, month: Month) -> Int {
  if server.apps.is_empty() and month_of(server.contract.renews_on) <= month {
    0
  } else {
    server.cost
  }
}

proof fn only_servers_are_charged(unmoved: Plan, plan: Plan, month: Month) {
  require every id: AppId { unmoved.wave_of(id) is none }
  require identical(unmoved.servers, plan.servers) and unmoved.settings == plan.settings
  claim charged(unmoved, month)
    == plan.servers.values().sum(server => cost_of_staying(server, month))

  prove every server in plan.servers.values() {
    server_charge(unmoved, server, month) == cost_of_staying(server, month)
  }
}

// The bill for one quarter of the budget, counting from 0.
pub fn Forecast.quarter(self, index: Int) -> Bill { add_up(@bills[index * 3..index * 3 + 3]) }

// This is negative if moving costs more than staying.
pub fn Forecast.saving(self) -> Int { @staying.sum() - @sum.total() }

// The month from which the running total stays below that of moving nothing, if there is one.
pub fn Forecast.payback(self) -> Int? {
  var saved = 0, since: Int? = none
  for i, bill in @bills {
    saved += @staying[i] - bill.total()
    since = if saved > 0 { some(since else (@start + i)) } else { none }
  }

  since
}

// How much the total would rise if this application's card were moved to each of these waves.
pub fn price_moves(plan: Plan, id: AppId, waves: [Wave?]) -> List<Int> {
  now = total_cost(plan)
  var trial = copy plan
  waves.map(wave => {
    trial.move(id, wave)
    total_cost(trial) - now
  })
}
