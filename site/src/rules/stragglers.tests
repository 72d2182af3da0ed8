import ./fixtures { Step, add_app, add_server, blank, build }
import ./totals { server_total }

// One server of $100 a month, which renews yearly from month 7, with an application in each wave
// given.
fn stragglers_among(waves: [Wave?]) -> List<(List<Text>, Int)> {
  var plan = blank(), apps = List<AppId>()
  for i, wave in waves { apps.push(add_app(edit plan, "{i}", wave: wave)) }
  add_server(edit plan, "S", 100, apps, renews_after: 7, term: 12)
  find_stragglers(plan).map(found => (found.apps.map(id => plan.name_of(id)), found.cost))
}

test "an application that misses the renewal is a straggler, and one that makes it isn't" {
  expect stragglers_among([0, 0, 3]) == [(["2"], 1200)]
  expect stragglers_among([0, 0, 2]).is_empty()
  expect stragglers_among([0, 0, 2, 3]) == [(["3"], 1200)]
}

test "two that both miss the renewal share the blame" {
  expect stragglers_among([0, 0, 4, 5]) == [(["2", "3"], 1200)]
}

test "one that never leaves costs the rest of the budget" {
  expect stragglers_among([1, none]) == [(["1"], 2900)]
}

test "there are no stragglers until half have left" {
  expect stragglers_among([0, none, none]).is_empty()
  expect stragglers_among([none]).is_empty() and stragglers_among([]).is_empty()
}

test "bringing stragglers forward saves just what they're said to cost" (steps: List<Step>) {
  plan = build(steps)
  for found in find_stragglers(plan) {
    var mended = copy plan
    for id in found.apps { mended.move(id, found.others_gone) }
    server = plan.servers[found.server]
    expect server_total(plan, server) - server_total(mended, server) == found.cost
  }
}
