// What a plan comes to, beside the cost of moving nothing.
import time
import ./bills { Bill, add_up, monthly_bills }
import ./calendar { month_of }
import ./charges { switch_off }
import ./estate { AppId, Wave }
import ./plan { Plan }
import ./totals { total_cost }

pub data Forecast {
  start: Int,
  bills: List<Bill>,
  staying: List<Int>,  // Each month's bill if nothing moved.
  sum: Bill,
}

pub fn forecast_of(plan: Plan) -> Forecast {
  var unmoved = copy plan
  unmoved.clear_waves()
  bills = monthly_bills(plan)
  staying = monthly_bills(unmoved).map(bill => bill.total())
  Forecast { start: plan.settings.start, staying, sum: add_up(bills), bills }
}

// The bill for one quarter of the budget, counting from 0.
pub fn Forecast.quarter(self, index: Int) -> Bill { add_up(@bills[index * 3..index * 3 + 3]) }

// This is negative if moving costs more than staying.
pub fn Forecast.saving(self) -> Int { @staying.sum() - @sum.total() }

// The month from which the running total stays below that of moving nothing, if there is one.
pub fn Forecast.payback(self) -> Int? {
  var saved = 0, since: Int? = none
  for i, bill in @bills {
    saved += @staying[i] - bill.total()
    since = if saved > 0 { some(since else (@start + i)) } else { none }
  }

  since
}

pub data SwitchOff { name: Text, date: time.Date }

pub fn SwitchOff.is_in_quarter(self, first: Int) -> Bool { first <= month_of(@date) < first + 3 }

// The servers that get switched off, each with its day, from the first to go to the last.
pub fn switch_offs(plan: Plan) -> List<SwitchOff> {
  var found = List<SwitchOff>()
  for _, server in plan.servers {
    month = switch_off(plan, server) else continue
    found.push(SwitchOff { name: server.name, date: server.contract.date_in(month) })
  }

  found.sorted_by(each => each.date)
}

// How much the total would rise if this application's card were moved to each of these waves.
pub fn price_moves(plan: Plan, id: AppId, waves: [Wave?]) -> List<Int> {
  now = total_cost(plan)
  var trial = copy plan
  waves.map(wave => {
    trial.move(id, wave)
    total_cost(trial) - now
  })
}
