// The moves that the page suggests. Each is costed in full, and checked, on a copy of the plan.
import time
import ./bills { Bill, add_up, bill, charged, later_moves_change_no_bill, monthly_bills }
import ./calendar { Month, month_of }
import ./cards { Card, cards_of }
import ./charges { long_run, switch_off }
import ./estate { AppId, Server, ServerId }
import ./neighbors { related_to, servers_of }
import ./plan { Plan }
import ./search { Move, make_moves, propose }
import ./switch_offs { SwitchOff, switch_offs }
import ./totals { total_cost }
import ./waves { is_ready, wave_load }

pub data Suggestion {
  moves: List<Move>,
  joins: List<Card>,  // The related cards that are already in the wave that all the moves go to.
  saving: Int,
  sooner: List<SwitchOff>,  // The servers that it switches off sooner, with their new dates.
  traffic_saved: Int,
  hosting_saved: Int,
  moves_added: Int,  // The cost of moving those of its cards that weren't scheduled.
}

// Up to `limit` suggestions, from the one that saves most. No two touch the same card or server.
pub fn suggest(plan: Plan, today: time.Date, limit: Size) -> List<Suggestion> {
  var found = List<Suggestion>(), moved = Set<AppId>(), touched = Set<ServerId>()
  for proposal in propose(plan, today) {
    if found.size == limit { break }
    apps = proposal.moves.flat_map(move => move.card.apps)
    servers = servers_of(plan, apps)
    if apps.any(id => moved.has(id)) or servers.any(id => touched.has(id)) { continue }

    after = improved(plan, proposal.moves, today) else continue
    found.push(describe(plan, after, proposal.moves))
    moved.extend(apps)
    touched.extend(servers)
  }

  found.sorted_by(suggestion => -suggestion.saving)
}

// The plan after its best suggestion, or none if it has none.
pub fn follow_best(plan: Plan, today: time.Date) -> Plan? {
  // The pins are part of the estate, so they hold however many times Apply all calls this.
  claim if result is some(after) { after.has_estate_of(plan) and keeps_pinned(plan, after) }

  for proposal in propose(plan, today) {
    if improved(plan, proposal.moves, today) is some(after) { return after }
  }

  none
}

// The plan after these moves, or none if they'd save nothing or do harm.
pub fn improved(plan: Plan, moves: [Move], today: time.Date) -> Plan? {
  claim if result is some(after) { total_cost(after) < total_cost(plan) }
  claim if result is some(after) {
    every _, server in plan.servers {
      if switch_off(plan, server) is some(was) {
        switch_off(after, server) is some(now) and now <= was
      }
    }
  }

  // A saving inside the budget never leaves a higher bill to pay once everything has settled.
  claim if result is some(after) { charged(after, long_run) <= charged(plan, long_run) }

  claim if result is some(after) {
    every move in moves { is_feasible(after, move) }
  }

  // A saving never comes from losing part of the estate, or a mark.
  claim if result is some(after) { after.has_estate_of(plan) }

  // Whatever it moves, even as another's partner, lands in a wave that it's ready for and fits in.
  claim if result is some(after) {
    every id, app in plan.apps {
      if after.wave_of(id) != plan.wave_of(id) {
        after.wave_of(id) is some(wave)
          and (app.ready else 0) <= plan.settings.start + 3 * wave
          and after.apps.count((other, _) => after.wave_of(other) == wave)
            <= plan.settings.wave_size
      }
    }
  }

  claim if result is some(after) { has_same_past(plan, after, today) }
  claim if result is some(after) { keeps_pinned(plan, after) }

  var after = copy plan
  make_moves(edit after, moves) catch _ { return none }
  if rewrites_past(plan, after, today) { return none }
  if plan.apps.any((id, app) => app.is_pinned and after.wave_of(id) != plan.wave_of(id)) {
    return none
  }

  if total_cost(after) >= total_cost(plan) { return none }
  if plan.servers.any((_, server) => runs_longer(plan, after, server)) { return none }
  if bill(after, long_run).total() > bill(plan, long_run).total() { return none }
  if not moves.all(move => is_feasible(after, move)) { return none }
  after
}

// Whether any application has been moved into or out of a quarter that has begun.
pub fn rewrites_past(before: Plan, after: Plan, today: time.Date) -> Bool {
  claim if after.has_estate_of(before) { result == not has_same_past(before, after, today) }

  for id, _ in before.apps {
    (from, to) = (before.wave_of(id), after.wave_of(id))
    if from == to { continue }
    if before.settings.has_begun(from, today) or before.settings.has_begun(to, today) {
      spec month = min(before.move_month(id) else long_run, after.move_month(id) else long_run)
      prove if after.has_estate_of(before) {
        after.has_moved(id, month) != before.has_moved(id, month)
      }

      return true
    }
  }

  prove every month: Month {
    if after.has_estate_of(before) and month / 3 <= month_of(today) / 3 {
      charged(after, month) == charged(before, month)
    }
  } by {
    if after.has_estate_of(before) and month / 3 <= month_of(today) / 3 {
      later_moves_change_no_bill(before, after, month)
    }
  }

  false
}

// Up to the end of today's quarter, every application is in the same place in both plans, and every
// month has the same bill.
spec fn has_same_past(before: Plan, after: Plan, today: time.Date) -> Bool {
  every month: Month {
    if month / 3 <= month_of(today) / 3 {
      (every id: AppId { after.has_moved(id, month) == before.has_moved(id, month) })
        and charged(after, month) == charged(before, month)
    }
  }
}

spec fn keeps_pinned(before: Plan, after: Plan) -> Bool {
  every id: AppId {
    if before.is_pinned(id) { after.wave_of(id) == before.wave_of(id) }
  }
}

// A saving that comes from a later switch-off may only have pushed a bill past the budget's end.
fn runs_longer(before: Plan, after: Plan, server: Server) -> Bool {
  was = switch_off(before, server) else return false
  (switch_off(after, server) else return true) > was
}

// This goes by the plan's own marks, since another tab may have changed them since the card was
// made.
fn is_feasible(after: Plan, move: Move) -> Bool {
  is_ready(after, after.group_of(move.card.id), move.to)
    and wave_load(after, move.to) <= after.settings.wave_size
}

fn describe(before: Plan, after: Plan, moves: [Move]) -> Suggestion {
  claim result.saving == total_cost(before) - total_cost(after)

  (was, now) = (whole_bill(before), whole_bill(after))
  earlier_offs = switch_offs(before)
  related = cards_of(before, related_to(before, moves.flat_map(move => move.card.apps)))
  Suggestion {
    moves: moves.sorted_by(move => (move.to, move.card.title[..])),
    joins: related.filter(card => moves.all(move => card.wave == move.to)),
    saving: was.total() - now.total(),
    sooner: switch_offs(after).filter(off => not earlier_offs.has(off)),
    traffic_saved: was.traffic - now.traffic,
    hosting_saved: was.new_hosting - now.new_hosting,
    moves_added: now.moves - was.moves,
  }
}

fn whole_bill(plan: Plan) -> Bill {
  claim result.total() == total_cost(plan)

  add_up(monthly_bills(plan))
}
