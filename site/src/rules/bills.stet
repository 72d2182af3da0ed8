// Adds the charges up into a bill for each month.
import ./calendar { Month }
import ./charges { hosting_charge, link_charge, move_charge, server_charge, vacated_charge }
import ./estate { AppId }
import ./plan { Plan }

pub data Bill {
  old_hosting: Int = 0,
  new_hosting: Int = 0,
  traffic: Int = 0,
  moves: Int = 0,
  vacated: Int = 0,  // The part of `old_hosting` that's for applications which have already moved.
}

pub fn Bill.total(self) -> Int { @old_hosting + @new_hosting + @traffic + @moves }

// What's paid only because the estate is in two places.
pub fn Bill.overlap(self) -> Int { @vacated + @traffic }

// All that's charged in a month, as a proof sees it.
pub spec fn charged(plan: Plan, month: Month) -> Int {
  plan.servers.values().sum(server => server_charge(plan, server, month))
    + plan.apps.keys().sum(id => hosting_charge(plan, id, month))
    + plan.links.values().sum(link => link_charge(plan, link, month))
    + plan.apps.keys().sum(id => move_charge(plan, id, month))
}

pub fn bill(plan: Plan, month: Month) -> Bill {
  claim result.old_hosting + result.new_hosting + result.traffic + result.moves
    == charged(plan, month)

  // No cost is put under another's heading.
  claim result.old_hosting
    == plan.servers.values().sum(server => server_charge(plan, server, month))
  claim result.traffic == plan.links.values().sum(link => link_charge(plan, link, month))
  claim result.moves == plan.apps.keys().sum(id => move_charge(plan, id, month))
  claim result.vacated == plan.servers.values().sum(server => vacated_charge(plan, server, month))

  Bill {
    old_hosting: plan.servers.values().sum(server => server_charge(plan, server, month)),
    new_hosting: plan.apps.keys().sum(id => hosting_charge(plan, id, month)),
    traffic: plan.links.values().sum(link => link_charge(plan, link, month)),
    moves: plan.apps.keys().sum(id => move_charge(plan, id, month)),
    vacated: plan.servers.values().sum(server => vacated_charge(plan, server, month)),
  }
}

// A month's bill depends only on the moves that have been made by then.
pub proof fn later_moves_change_no_bill(before: Plan, after: Plan, month: Month) {
  require after.has_estate_of(before)
  require every id: AppId {
    every earlier in 0..=month {
      after.has_moved(id, earlier) == before.has_moved(id, earlier)
    }
  }

  claim charged(after, month) == charged(before, month)

  // An application that has moved by then moved in the same month, and so leaves in the same one.
  prove every id: AppId {
    after.fallback_of(id) == before.fallback_of(id)
      and if after.has_moved(id, month) { after.wave_of(id) == before.wave_of(id) }
  } by {
    prove if after.move_month(id) is some(moved) and moved <= month { before.has_moved(id, moved) }
    prove if before.move_month(id) is some(moved) and moved <= month { after.has_moved(id, moved) }
  }

  prove every id: AppId {
    every earlier in 0..=month { after.has_left(id, earlier) == before.has_left(id, earlier) }
  }

  prove every server in before.servers.values() {
    server_charge(after, server, month) == server_charge(before, server, month)
  }
}

// A bill for each month of the budget.
pub fn monthly_bills(plan: Plan) -> List<Bill> {
  claim result.size == plan.settings.years * 12
  claim every i, each in result { each == bill(plan, plan.settings.start + i) }

  plan.settings.months().map(month => bill(plan, month))
}

pub fn add_up(bills: [Bill]) -> Bill {
  claim result.old_hosting + result.new_hosting + result.traffic + result.moves
    == bills.sum(each => each.old_hosting + each.new_hosting + each.traffic + each.moves)

  Bill {
    old_hosting: bills.sum(each => each.old_hosting),
    new_hosting: bills.sum(each => each.new_hosting),
    traffic: bills.sum(each => each.traffic),
    moves: bills.sum(each => each.moves),
    vacated: bills.sum(each => each.vacated),
  }
}
