import ./cards { all_cards }
import ./contract { NoticeDays, Term }
import ./estate { App, Fallback, Settings }
import ./fixtures {
  Cost, Days, Step, Which, add_app, add_link, add_server, blank, build, day, eve, pin, start,
}
import ./forecast { forecast_of }

fn moves_of(suggestion: Suggestion) -> List<Text> {
  suggestion.moves.map(move => "{move.card.title} to {move.to}")
}

test "applications that share a server are moved together, as late as its renewal allows" {
  var plan = blank()
  apps = [add_app(edit plan, "A", hosting: 10), add_app(edit plan, "B", hosting: 20)]
  add_server(edit plan, "S", 100, apps, renews_after: 7, term: 12)
  [only] = suggest(plan, eve, 4) else panic("there should be one suggestion")
  expect moves_of(only) == ["A to 2", "B to 2"]
  expect only.saving == 29 * 100 - 30 * 30 and only.hosting_saved == -900
  expect only.sooner.map(off => "{off.name} {off.date}") == ["S 2027-08-15"]
}

test "a server that's too big for one wave is emptied over several" {
  var plan = blank(), apps = List<AppId>()
  for name in ["A", "B", "C"] { apps.push(add_app(edit plan, name, hosting: 10)) }
  add_server(edit plan, "S", 100, apps, renews_after: 7, term: 12)
  plan.change_settings(Settings { ..plan.settings, wave_size: 2 })
  expect moves_of(suggest(plan, eve, 4)[0]) == ["C to 1", "A to 2", "B to 2"]
}

test "a suggestion leaves time for the fallback and the notice" {
  (fallback, notice, wave) = each((1, 14, 2), (2, 14, 1), (1, 15, 1), (4, 15, 0))
  var plan = blank()
  apps = [add_app(edit plan, "A", hosting: 10, fallback: fallback)]
  add_server(edit plan, "S", 100, apps, renews_after: 7, term: 36, notice: notice)
  expect suggest(plan, eve, 4).map(each => moves_of(each)) == [["A to {wave}"]]
}

// S renews in month 13, and not again in the budget. A has to move at once to be off it by then,
// and B isn't ready to.
fn long_and_late() -> Plan {
  var plan = blank()
  a = add_app(edit plan, "A", hosting: 10, fallback: 12)
  b = plan.add_app(App { name: "B", hosting: 10, ready: start + 6 })
  add_server(edit plan, "S", 100, [a, b], renews_after: 13, term: 36)
  plan
}

test "applications with different fallbacks each get the last wave that's early enough" {
  expect suggest(long_and_late(), eve, 4).map(each => moves_of(each)) == [["A to 0", "B to 4"]]
}

test "a partner's fallback on another server doesn't hurry a card" {
  var plan = long_and_late()
  plan.bind(add_app(edit plan, "C", fallback: 12), [plan.apps.keys()[1]], none)
  expect suggest(plan, eve, 4).map(each => moves_of(each)) == [["A to 0", "B + C to 4"]]
}

test "one that has to move early takes along those that it exchanges traffic with" {
  var plan = long_and_late()
  add_link(edit plan, plan.apps.keys()[0], add_app(edit plan, "C", hosting: 10), 5000)
  expect suggest(plan, eve, 4).map(each => moves_of(each)) == [["A to 0", "C to 0", "B to 4"]]
}

test "those with different fallbacks are still staggered around one that's pinned" {
  var plan = long_and_late()
  pinned = add_app(edit plan, "C", hosting: 10, wave: 1)
  plan.host_on(pinned, plan.servers.keys())
  pin(edit plan, pinned)
  expect suggest(plan, eve, 4).map(each => moves_of(each)) == [["A to 0", "B to 4"]]
}

type Resident { hosting: Cost, fallback: Fallback, ready: Which, move_cost: Cost }

test "for a server on its own, Apply all ends as cheap as the best of all schedules" (
  residents: (Resident, Resident, Resident),
  contract: (i8, Term, NoticeDays),
  agreed: Which,
) {
  var plan = blank()
  apps = [residents.0, residents.1, residents.2].map(it => plan.add_app(App {
    name: "App",
    hosting: it.hosting,
    ready: start + 3 * it.ready,
    fallback: it.fallback,
    move_cost: it.move_cost,
  }))

  (renews_after, term, notice) = contract
  add_server(
    edit plan,
    "S",
    20_000,
    apps,
    renews_after: renews_after / 4,
    term: term,
    notice: notice,
  )

  // The first is tried both free, and pinned in a wave that it may not even be ready for.
  is_pinned = each(false, true)
  if is_pinned {
    plan.move(apps[0], agreed)
    pin(edit plan, apps[0])
  }

  var cheapest = total_cost(plan), trial = copy plan
  for schedule in 0..6 * 6 * 6 {
    waves = [schedule % 6, schedule / 6 % 6, schedule / 36]
    for i, id in apps { trial.move(id, waves[i]) }
    first_fits = if is_pinned { waves[0] == agreed } else { is_ready(trial, [apps[0]], waves[0]) }
    if first_fits and every i in 1..3 { is_ready(trial, [apps[i]], waves[i]) } {
      cheapest = min(cheapest, total_cost(trial))
    }
  }

  while follow_best(plan, eve) is some(better) { plan = better }
  expect total_cost(plan) == cheapest
}

test "two that exchange a lot of traffic are brought into one wave" {
  var plan = blank()
  (a, b) =
    (add_app(edit plan, "A", hosting: 10, wave: 1), add_app(edit plan, "B", hosting: 10, wave: 3))
  add_server(edit plan, "S", 100, [a], renews_after: 3)
  add_server(edit plan, "T", 100, [b], renews_after: 9)
  add_link(edit plan, a, b, 5000)
  [only] = suggest(plan, eve, 4) else panic("there should be one suggestion")
  expect moves_of(only) == ["B to 1"] and only.joins.map(card => card.title) == ["A"]
  expect only.traffic_saved == 6 * 500 and only.saving == 6 * 490
}

test "nothing is suggested if moving would cost more than staying" {
  var plan = blank()
  add_server(edit plan, "S", 100, [add_app(edit plan, "A", hosting: 500)])
  expect suggest(plan, eve, 4).is_empty() and suggest(blank(), eve, 4).is_empty()
}

test "a saving from waiting doesn't carry along a move that costs more for good" {
  var plan = blank(), apps = List<AppId>()
  plan.change_settings(Settings { ..plan.settings, wave_count: 12 })
  for name in ["A", "B"] { apps.push(add_app(edit plan, name, hosting: 1000, wave: 0)) }

  // C would pay 500 a month to switch off a server that costs 100.
  apps.push(add_app(edit plan, "C", hosting: 500))
  add_server(edit plan, "S", 100, apps)
  expect suggest(plan, eve, 4).map(each => moves_of(each)) == [["A to 11"]]
}

test "a suggestion is refused if its card has since gained a partner that isn't ready" {
  var plan = blank()
  a = add_app(edit plan, "A", hosting: 10)
  late = plan.add_app(App { name: "Late", hosting: 0, ready: start + 12 })
  add_server(edit plan, "S", 100, [a], renews_after: 7, term: 12)
  moves = suggest(plan, eve, 4)[0].moves
  expect improved(plan, moves, eve) is not none
  plan.bind(a, [late], none)
  expect improved(plan, moves, eve) is none
}

test "a suggestion is refused if its card has since been pinned, or gained a pinned partner" {
  var plan = blank()
  (a, b) = (add_app(edit plan, "A", hosting: 10), add_app(edit plan, "B"))
  add_server(edit plan, "S", 100, [a], renews_after: 7, term: 12)
  moves = suggest(plan, eve, 4)[0].moves
  plan.bind(a, [b], none)
  expect improved(plan, moves, eve) is not none
  pin(edit plan, each(a, b))
  expect improved(plan, moves, eve) is none and suggest(plan, eve, 4).is_empty()
}

test "a suggestion saves what it says, and can be carried out" (steps: List<Step>) {
  plan = build(steps)
  for suggestion in suggest(plan, eve, 4) {
    var after = copy plan
    make_moves(edit after, suggestion.moves)
    expect suggestion.saving == total_cost(plan) - total_cost(after) and suggestion.saving > 0
    for id, app in plan.apps {
      if after.wave_of(id) == plan.wave_of(id) { continue }
      wave = after.wave_of(id) else panic("a suggestion never unschedules")
      expect (app.ready else 0) <= start + 3 * wave
      expect plan.apps.count((other, _) => after.wave_of(other) == wave) <= plan.settings.wave_size
    }
  }
}

test "the search's quick estimates are exact, and it wastes none on the past or on pins" (
  steps: List<Step>,
  days: Days,
) {
  (plan, today) = (build(steps), each(eve, day(days)))
  for proposal in propose(plan, today) {
    var after = copy plan
    make_moves(edit after, proposal.moves)
    expect proposal.saving == total_cost(plan) - total_cost(after)
    expect not rewrites_past(plan, after, today)
    expect plan.apps.all((id, app) => not app.is_pinned or after.wave_of(id) == plan.wave_of(id))
  }
}

test "no move of a single card beats the best suggestion" (steps: List<Step>, days: Days) {
  (plan, today) = (build(steps), each(eve, day(days)))
  best = total_cost(follow_best(plan, today) else plan)
  for card in all_cards(plan) {
    for to in 0..plan.settings.wave_count {
      if improved(plan, [Move { card, to }], today) is some(after) {
        expect total_cost(after) >= best
      }
    }
  }
}

test "two suggestions are never offered for one server" (steps: List<Step>) {
  plan = build(steps)
  touched = suggest(plan, eve, 4)
    .flat_map(each => servers_of(plan, each.moves.flat_map(move => move.card.apps)))
  expect Set.of(touched).size == touched.size
}

test "following every suggestion leaves the quarters that have begun as they were" (
  steps: List<Step>,
  days: Days,
) {
  (plan, today) = (build(steps), day(days))
  var after = copy plan
  while follow_best(after, today) is some(better) { after = better }

  for quarter in 0..12 {
    first_day = time.Date { year: 2027 + quarter / 4, month: quarter % 4 * 3 + 1, day: 1 }
    if today < first_day { break }
    for id, _ in plan.apps {
      expect (after.wave_of(id) == quarter) == (plan.wave_of(id) == quarter)
    }

    expect forecast_of(after).quarter(quarter) == forecast_of(plan).quarter(quarter)
  }
}

test "no saving counts on a notice day that has already passed" (steps: List<Step>, days: Days) {
  (plan, today) = (build(steps), day(days))
  var after = copy plan
  while follow_best(after, today) is some(better) { after = better }

  for _, server in plan.servers {
    off = switch_off(after, server) else continue
    expect off == switch_off(plan, server) or today < server.contract.notice_day(off)
  }
}
