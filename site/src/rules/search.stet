// Looks for cards that would cost less if they moved together. The search isn't proved, since it
// only proposes. suggestions.stet checks each proposal before anyone sees it.
import time
import ./cards { Card, all_cards, cards_of }
import ./charges { hosting_charge, link_charge, long_run, never_month, server_charge, switch_off }
import ./estate { AppId, Link, Server, Wave }
import ./neighbors { contacts, fallback_on, links_of, servers_of }
import ./plan { Plan }
import ./totals { hosting_total, link_total, move_total, server_total }
import ./waves { is_ready, ready_month, wave_load }

pub data Move { card: Card, to: Wave }

pub data Proposal { moves: List<Move>, saving: Int }

// Each further card has to add about 5% to the saving, so that a plain move isn't passed over for a
// reshuffle that does only a little better.
fn Proposal.merit(self) -> F64 { F64(@saving) / F64(19 + @moves.size) }

// The best proposal for each group that has one, from the best of them down.
pub fn propose(plan: Plan, today: time.Date) -> List<Proposal> {
  room = List.filled_by(plan.settings.wave_count, wave => {
    if plan.settings.has_begun(wave, today) {
      0
    } else {
      plan.settings.wave_size - wave_load(plan, wave)
    }
  })

  var trial = copy plan
  proposals = groups_to_try(plan, today)
      .filter_map(group => best_for(edit trial, group, room, today)) catch _ {
    panic("the search only moves the plan's own cards, to its own waves")
  }

  proposals.sorted_by(proposal => -proposal.merit())
}

// Whether an application has to stay in its column, because it has already moved or a pin holds it.
fn is_fixed(plan: Plan, id: AppId, today: time.Date) -> Bool {
  plan.settings.has_begun(plan.wave_of(id), today) or plan.is_held(id)
}

// Cards have a reason to move together if they share a server or exchange traffic. One that's
// fixed is left out, and the rest of its group are tried without it.
fn groups_to_try(plan: Plan, today: time.Date) -> List<List<Card>> {
  var groups = List<List<AppId>>()
  for _, server in plan.servers { groups.push(server.apps) }
  for _, link in plan.links { groups.push([link.from, link.to]) }
  for _, server in plan.servers { groups.push(server.apps + contacts(plan, server.apps)) }
  for card in all_cards(plan) { groups.push(card.apps) }

  var seen = Set<List<AppId>>()
  groups
    .map(apps => cards_of(plan, apps).filter(card => not is_fixed(plan, card.id, today)))
    .filter(cards => seen.add(cards.map(card => card.id).sorted()))
}

// The last wave that each of a group's cards may move in.
type Deadlines = List<Wave>

// Tries each wave as the whole group's deadline, and then the deadlines of each server that it
// could empty. It tries each both by hurrying the cards that are late, and by putting off the rest
// too. `trial` is left as it was found.
fn best_for(edit trial: Plan, group: [Card], room: [Int], today: time.Date) -> Proposal? {
  scope = scope_of(trial, group)
  together = List.filled_by(trial.settings.wave_count, wave => List.filled(group.size, Wave(wave)))
  emptied = scope.servers.filter(server => {
    server.apps.all(id => scope.apps.has(id) or is_fixed(trial, id, today))
  })

  var tried = List<Proposal>()
  for deadlines in together + emptied.flat_map(server => staggered(trial, group, server)) {
    all = List.filled_by(group.size, i => Due { card: group[i], deadline: deadlines[i] })
    late = all.filter(due => not (due.card.wave is some(wave) and wave <= due.deadline))
    for movers in [late[..], all[..]] {
      moves = fit(trial, movers, copy room) else continue
      saving = try_out(edit trial, moves, scope)
      if saving > 0 { tried.push(Proposal { moves, saving }) }
    }
  }

  tried.max_by(proposal => proposal.merit())
}

// Cards whose fallbacks differ need different waves to leave a server by the same day. This gives
// their deadlines for each renewal that they could all make, up to its present switch-off.
fn staggered(plan: Plan, group: [Card], server: Server) -> List<Deadlines> {
  residents = group.filter(card => card.apps.any(id => server.apps.has(id)))
  if Set.of(residents.map(card => fallback_on(plan, server, card.apps))).size < 2 { return [] }

  // The first renewal that each card is in time for, from each wave.
  exits = group.map(card => {
    // One that isn't on the server keeps pace with those that it exchanges traffic with.
    pace = if residents.has(card) { card.apps } else { contacts(plan, card.apps) }
    fallback = fallback_on(plan, server, pace)
    List.filled_by(plan.settings.wave_count, wave => {
      server.contract.first_exit(plan.settings.month_of_wave(wave) + fallback)
    })
  })

  off = switch_off(plan, server) else never_month
  renewals = Set.of(exits.flat_map(by_wave => by_wave.filter(exit => exit <= off)))
  renewals.keys().filter_map(renewal => {
    var deadlines = List<Wave>()
    for by_wave in exits {
      deadlines.push(try by_wave.find_last_where(exit => exit <= renewal))
    }

    deadlines
  })
}

// A card that's to be moved, and the last wave that it may go in.
data Due { card: read Card, deadline: Wave }

// Puts each card in the last wave up to its deadline that has room for it, or returns none if one
// doesn't fit. Those that take longest to get ready choose first.
fn fit(plan: Plan, movers: [Due], take room: List<Int>) -> List<Move>? {
  for Due { card, .. } in movers {
    if card.wave is some(wave) { room[wave] += card.apps.size }
  }

  var moves = List<Move>()
  for Due { card, deadline } in movers.sorted_by(due => -ready_month(plan, due.card.apps)) {
    wave = try room[..=deadline].find_last_where(places => places >= card.apps.size)
    if not is_ready(plan, card.apps, wave) { return none }
    room[wave] -= card.apps.size
    if card.wave != wave { moves.push(Move { card, to: wave }) }
  }

  moves
}

// The parts of a plan whose cost can change when a group moves, as they stand before it does.
data Scope { apps: List<AppId>, servers: List<Server>, links: List<Link> }

fn scope_of(plan: Plan, group: [Card]) -> Scope {
  apps = group.flat_map(card => card.apps)
  servers = servers_of(plan, apps).map(id => plan.servers[id])
  Scope { servers, links: links_of(plan, apps), apps }
}

fn Scope.cost(self, plan: Plan) -> Int {
  @servers.sum(server => server_total(plan, server))
    + @apps.sum(id => hosting_total(plan, id) + move_total(plan, id))
    + @links.sum(link => link_total(plan, link))
}

fn Scope.long_run_bill(self, plan: Plan) -> Int {
  @servers.sum(server => server_charge(plan, server, long_run))
    + @apps.sum(id => hosting_charge(plan, id, long_run))
    + @links.sum(link => link_charge(plan, link, long_run))
}

fn Scope.switch_offs(self, plan: Plan) -> List<Int> {
  @servers.map(server => switch_off(plan, server) else never_month)
}

// What these moves would save, which counts as nothing if they'd keep any server on longer, or
// raise the bill for good.
fn try_out(edit trial: Plan, moves: [Move], scope: Scope) -> Int {
  (cost, offs, bill) = (scope.cost(trial), scope.switch_offs(trial), scope.long_run_bill(trial))
  make_moves(edit trial, moves)
  (new_cost, new_offs) = (scope.cost(trial), scope.switch_offs(trial))
  new_bill = scope.long_run_bill(trial)
  for move in moves { trial.move(move.card.id, move.card.wave) }

  if new_bill > bill { return 0 }
  for i, off in new_offs {
    if off > offs[i] { return 0 }
  }

  cost - new_cost
}

pub fn make_moves(edit plan: Plan, moves: [Move]) {
  claim plan.has_estate_of(old plan)
  claim every id, _ in plan.apps {
    plan.wave_of(id) == (old plan).wave_of(id) or any move in moves {
      plan.are_inseparable(move.card.id, id) and plan.wave_of(id) == move.to
    }
  }

  for move in moves { plan.move(move.card.id, move.to) }
}
