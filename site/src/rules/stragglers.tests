import ./charges { emptied_in }
import ./contract { NoticeDays }
import ./estate { Fallback, Server, Wave }
import ./fixtures {
  Step, Which, add_app, add_server, blank, build, set_fallback, set_notice, start,
}
import ./totals { server_total }

// One server of $100 a month, which renews yearly from month 7, with an application in each wave
// given.
fn one_server(waves: [Wave?]) -> Plan {
  var plan = blank(), apps = List<AppId>()
  for i, wave in waves { apps.push(add_app(edit plan, "{i}", wave: wave)) }
  add_server(edit plan, "S", 100, apps, renews_after: 7, term: 12)
  plan
}

fn stragglers_in(plan: Plan) -> List<(List<Text>, Int)> {
  find_stragglers(plan).map(found => (found.apps.map(id => plan.name_of(id)), found.cost))
}

fn stragglers_among(waves: [Wave?]) -> List<(List<Text>, Int)> { stragglers_in(one_server(waves)) }

test "an application that misses the renewal is a straggler, and one that makes it isn't" {
  expect stragglers_among([0, 0, 3]) == [(["2"], 1200)]
  expect stragglers_among([0, 0, 2]).is_empty()
  expect stragglers_among([0, 0, 2, 3]) == [(["3"], 1200)]
}

test "two that both miss the renewal share the blame" {
  expect stragglers_among([0, 0, 4, 5]) == [(["2", "3"], 1200)]
}

test "one that never leaves costs the rest of the budget" {
  expect stragglers_among([1, none]) == [(["1"], 2900)]
}

test "there are no stragglers until half have left" {
  expect stragglers_among([0, none, none]).is_empty()
  expect stragglers_among([none]).is_empty() and stragglers_among([]).is_empty()
}

test "a long fallback makes a straggler of one that moves with the rest, or before them" {
  var plan = one_server([0, each(0, 2)])
  set_fallback(edit plan, plan.apps.keys()[0], 7)
  expect stragglers_in(plan).is_empty()
  set_fallback(edit plan, plan.apps.keys()[0], 8)
  expect stragglers_in(plan) == [(["0"], 1200)]
}

test "one that misses the notice day is a straggler, unless the rest miss it too" {
  var plan = one_server([1, 1, 2])
  set_notice(edit plan, 46)
  expect stragglers_in(plan) == [(["2"], 1200)]
  set_notice(edit plan, 137)
  expect stragglers_in(plan).is_empty()
}

test "a card leaves a server with the last of its applications that's on that server" {
  var plan = one_server([0, 0, 0])
  [first, second, other] = plan.apps.keys() else panic("there are three")
  elsewhere = add_app(edit plan, "Elsewhere", fallback: 12)
  plan.bind(first, [second, elsewhere], 0)
  expect stragglers_in(plan).is_empty()

  set_fallback(edit plan, second, 8)
  expect stragglers_in(plan) == [(["1"], 1200)]

  // The rest are gone when the other card is, so both of these are still there.
  set_fallback(edit plan, first, 4)
  set_fallback(edit plan, other, 2)
  expect stragglers_in(plan) == [(["0", "1"], 1200)]
  expect find_stragglers(plan)[0].others_gone == start + 2
}

test "bringing stragglers forward saves just what they're said to cost" (steps: List<Step>) {
  plan = build(steps)
  for found in find_stragglers(plan) {
    var mended = copy plan
    for id in found.apps {
      mended.move(id, 0)
      set_fallback(edit mended, id, 0)
    }

    server = plan.servers[found.server]
    expect emptied_in(mended, server) == found.others_gone
    expect server_total(plan, server) - server_total(mended, server) == found.cost
  }
}

// A card has one application, and another for each of these fallbacks.
data DrawnCard { wave: Which?, partners: List<Fallback> }

test "whenever a few cards or a few applications add to a server's bill, they're named" (
  drawn: List<DrawnCard>,
  notice: NoticeDays,
) {
  var plan = blank(), cards = List<List<AppId>>()
  for card in drawn[..min(drawn.size, 6)] {
    first = add_app(edit plan, "First")
    partners = card.partners[..min(card.partners.size, 9)].map(
      fallback => add_app(edit plan, "Partner", fallback: fallback)
    )

    plan.bind(first, partners, card.wave)
    cards.push([first] + partners)
  }

  apps = plan.apps.keys()
  id = add_server(edit plan, "S", 100, apps, renews_after: 1, term: 5, notice: notice)
  server = plan.servers[id]
  found = find_stragglers(plan).first()

  // As each card goes, see what the server would cost without those that are left.
  var dearest = 0
  for card in cards {
    month = card.filter_map(app => plan.leave_month(app)).max() else continue
    left = apps.filter(app => not plan.has_left(app, month))
    cards_left = cards.count(other => other.any(app => left.has(app)))
    if left.size > apps.size / 2 and cards_left > cards.size / 2 { continue }

    without = Server { ..server, apps: apps.filter(app => not left.has(app)) }
    cost = server_total(plan, server) - server_total(plan, without)
    dearest = max(dearest, cost)
    if cost > 0 { expect found is some(named) and named.cost >= cost }
    if found is some(named) and named.cost > cost { expect left.all(app => named.apps.has(app)) }
  }

  expect (found?.cost else 0) == dearest
}

// The rule from before there was any fallback or notice, when cards left a server by the wave. It
// has since come to count applications as well as cards.
fn stragglers_by_wave(plan: Plan, id: ServerId) -> Stragglers? {
  server = plan.servers[id]
  var worst: Stragglers? = none
  for wave in 0..plan.settings.wave_count {
    if not server.apps.any(app => plan.wave_of(app) == wave) { continue }
    apps = server.apps.filter(app => (plan.wave_of(app) else 99) > wave)
    are_most_cards = cards_of(plan, apps).size * 2 > cards_of(plan, server.apps).size
    if are_most_cards and apps.size * 2 > server.apps.size { continue }

    var could_be_off = false, is_off = false, months = 0
    for month in start + 3 * wave..plan.settings.end() {
      if server.contract.renews_in(month) {
        could_be_off = true
        if apps.all(app => plan.has_moved(app, month)) { is_off = true }
      }

      if could_be_off and not is_off { months += 1 }
    }

    cost = months * server.cost
    if cost >= (worst?.cost else 1) {
      worst = Stragglers { server: id, apps, others_gone: start + 3 * wave, months, cost }
    }
  }

  worst
}

test "with no fallback or notice, the stragglers are those found by the wave" (steps: List<Step>) {
  plan =
    build(steps.filter(step => step is not :keep_copy(..) | :usually_keep(..) | :need_notice(..)))
  expected = plan.servers.keys().filter_map(id => stragglers_by_wave(plan, id))
  expect find_stragglers(plan) == expected.sorted_by(found => -found.cost)
}
