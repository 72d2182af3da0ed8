// The day that each server goes off. The costs go by its month alone, which charges.stet works out.
import time
import ./calendar { month_of }
import ./charges { switch_off }
import ./estate { Server }
import ./plan { Plan }

pub data SwitchOff { name: Text, date: time.Date }

pub fn SwitchOff.month(self) -> Int { month_of(@date) }

pub fn SwitchOff.is_in_quarter(self, first: Int) -> Bool { first <= @month() < first + 3 }

// On the day itself, it's still to come.
pub fn SwitchOff.has_passed(self, today: time.Date) -> Bool { @date.is_before(today) }

// This is none for a server that's never emptied.
pub fn switch_off_day(plan: Plan, server: Server) -> SwitchOff? {
  month = try switch_off(plan, server)
  SwitchOff { name: server.name, date: server.contract.date_in(month) }
}

// The servers that get switched off, each with its day, from the first to go to the last.
pub fn switch_offs(plan: Plan) -> List<SwitchOff> {
  claim result.size == plan.servers.values().count(server => switch_off(plan, server) is not none)
  claim every off in result {
    any _, server in plan.servers {
      off.name == server.name
        and switch_off(plan, server) == month_of(off.date)
        and off.date == server.contract.date_in(month_of(off.date))
    }
  }

  plan.servers.filter_map((_, server) => switch_off_day(plan, server)).sorted_by(off => off.date)
}
