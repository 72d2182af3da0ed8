// Finds the few applications that keep a server alive after the rest have left it.
import ./calendar { Month }
import ./cards { cards_of }
import ./charges { never_month, switch_off }
import ./estate { AppId, ServerId }
import ./neighbors { fallback_on }
import ./plan { Plan }

pub data Stragglers {
  key server: ServerId,
  apps: List<AppId>,
  others_gone: Month,  // The month in which the last of the server's other applications leaves.
  months: Int,         // How many more months of the budget the server runs for their sake.
  cost: Int,
}

// The most expensive come first.
pub fn find_stragglers(plan: Plan) -> List<Stragglers> {
  plan.servers.keys().filter_map(id => worst_on(plan, id)).sorted_by(found => -found.cost)
}

// Of two sets that cost the same, this picks the smaller, since the rest aren't to blame.
fn worst_on(plan: Plan, id: ServerId) -> Stragglers? {
  server = plan.servers[id]
  leavings = cards_of(plan, server.apps).filter_map(card => {
    (try plan.move_month(card.id)) + fallback_on(plan, server, card.apps)
  })

  leavings
    .filter_map(month => left_after(plan, id, month))
    .max_by(found => (found.cost, found.others_gone))
}

// Those that are still on a server in this month are stragglers if they make it cost more, and are
// no more than half of its applications, or of its cards.
fn left_after(plan: Plan, id: ServerId, month: Month) -> Stragglers? {
  server = plan.servers[id]
  apps = server.apps.filter(app => not plan.has_left(app, month))
  are_few = apps.size * 2 <= server.apps.size
    or cards_of(plan, apps).size * 2 <= cards_of(plan, server.apps).size

  if not are_few { return none }

  runs_until = min(switch_off(plan, server) else never_month, plan.settings.end())
  months = runs_until - server.contract.first_exit(month)
  if months <= 0 or server.cost == 0 { return none }
  Stragglers { server: id, apps, others_gone: month, months, cost: months * server.cost }
}
