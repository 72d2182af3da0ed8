import json
import ./fixtures { add_app, add_link, add_server, blank, pin }

test "moving an application takes its partners along, and nothing else" {
  var plan = blank()
  (a, b, c) = (add_app(edit plan, "A"), add_app(edit plan, "B"), add_app(edit plan, "C", wave: 4))
  plan.bind(a, [b], 1)
  plan.move(b, 2)
  expect [a, b, c].map(id => plan.wave_of(id)) == [some(2), some(2), some(4)]
  plan.move(a, none)
  expect [a, b, c].map(id => plan.wave_of(id)) == [none, none, some(4)]
}

test "binding to one of a group joins the whole group, and leaving it keeps the rest together" {
  var plan = blank()
  (a, b, c) = (add_app(edit plan, "A"), add_app(edit plan, "B"), add_app(edit plan, "C"))
  plan.bind(a, [b], 1)
  plan.bind(c, [a], 3)
  expect plan.are_inseparable(c, b) and plan.wave_of(b) == 3

  plan.bind(a, [], 0)
  expect plan.are_inseparable(c, b) and not plan.are_inseparable(a, b)
  expect [a, b, c].map(id => plan.wave_of(id)) == [some(0), some(3), some(3)]
}

test "binding never moves another application that's pinned, even as a partner's partner" {
  var plan = blank()
  (a, b, c) = (add_app(edit plan, "A"), add_app(edit plan, "B"), add_app(edit plan, "C", wave: 4))
  plan.bind(a, [b], 1)
  pin(edit plan, a)
  before = copy plan
  expect plan.bind(b, [a], 2) fails :pinned(_)
  expect plan.bind(c, [b], 4) fails :pinned(_)
  expect plan == before

  plan.bind(c, [b], 1)
  plan.bind(a, [b, c], 2)
  plan.bind(b, [], 3)
  expect [a, b, c].map(id => plan.wave_of(id)) == [some(2), some(3), some(2)]
}

test "a deleted application leaves its servers and takes its traffic with it" {
  var plan = blank()
  (a, b) = (add_app(edit plan, "A", wave: 1), add_app(edit plan, "B"))
  server = add_server(edit plan, "S", 10, [a, b])
  add_link(edit plan, b, a, 5)
  plan.remove_app(a)
  expect plan.servers[server].apps == [b] and plan.links.is_empty()
  expect plan.move(a, 0) fails :missing
}

test "deleting one of a group leaves the rest of it together, and other groups too" {
  var plan = blank()
  ids = List.filled_by(5, i => add_app(edit plan, "App {i}"))
  plan.bind(ids[0], [ids[1], ids[2]], 1)
  plan.bind(ids[3], [ids[4]], 1)
  plan.remove_app(ids[0])
  plan.move(ids[1], 2)
  plan.move(ids[4], 3)
  expect ids[1..].map(id => plan.wave_of(id)) == [some(2), some(2), some(3), some(3)]
}

test "deleting a server or some traffic leaves those before it and after it" {
  var plan = blank()
  hub = add_app(edit plan, "Hub")
  for n in 1..=3 {
    add_link(edit plan, hub, add_app(edit plan, "App {n}"), n)
    add_server(edit plan, "Server {n}", n, [hub])
  }

  plan.remove_link(plan.links.keys()[1])
  plan.remove_server(plan.servers.keys()[1])
  expect plan.links.values().map(link => link.volume) == [1, 3]
  expect plan.servers.values().map(server => server.cost) == [1, 3]
}

test "an application is on a server once, however often it's put there" {
  var plan = blank()
  (a, b) = (add_app(edit plan, "A"), add_app(edit plan, "B"))
  server = add_server(edit plan, "S", 10, [a, b])
  plan.host_on(b, [server, server])
  plan.host_on(b, [server])
  expect plan.servers[server].apps == [a, b]
  expect add_server(edit plan, "T", 10, [a, b, a]) fails :listed_twice
}

test "a pair has one entry for its traffic, whichever way round it's named" {
  var plan = blank()
  (a, b, c) = (add_app(edit plan, "A"), add_app(edit plan, "B"), add_app(edit plan, "C"))
  first = plan.save_link(none, Link { from: a, to: b, volume: 1 })
  second = plan.save_link(none, Link { from: a, to: c, volume: 2 })
  expect add_link(edit plan, a, b, 3) fails :pair_taken
  expect add_link(edit plan, b, a, 3) fails :pair_taken
  expect add_link(edit plan, b, b, 3) fails :same_ends
  expect plan.save_link(second, Link { from: b, to: a, volume: 3 }) fails :pair_taken
  expect plan.save_link(first, Link { from: b, to: a, volume: 3 }) == first
  expect plan.links.values().map(link => link.volume) == [3, 2]
}

test "a wave that's in use can't be taken off the board" {
  var plan = blank()
  _ = add_app(edit plan, "A", wave: 3)
  expect plan.change_settings(Settings { ..plan.settings, wave_count: 3 }) fails :wave_in_use(3)
  plan.change_settings(Settings { ..plan.settings, wave_count: 4 })
}

test "a saved plan reads back, unless it has been edited to part two inseparable applications" {
  var plan = blank()
  (a, b) = (add_app(edit plan, "A"), add_app(edit plan, "B"))
  plan.bind(a, [b], 1)
  saved = json.encode(plan)
  expect json.try_decode<Plan>(saved) == plan

  parted = saved.replace(`"waves":[[0,1],[1,1]]`, `"waves":[[0,1],[1,2]]`)
  expect parted != saved and json.try_decode<Plan>(parted) is none
}

test "a saved plan is refused if it names what isn't there, or has one id twice" {
  var plan = blank()
  (a, b) = (add_app(edit plan, "A", wave: 1), add_app(edit plan, "B"))
  add_server(edit plan, "S", 10, [a])
  add_link(edit plan, a, b, 5)
  saved = json.encode(plan)
  (sound, unsound) = each(
    (`"apps":[0]`, `"apps":[9]`),
    (`"to":1`, `"to":9`),
    (`"waves":[[0,1]]`, `"waves":[[0,6]]`),
    (`"waves":[[0,1]]`, `"waves":[[0,1],[0,2]]`),
    (`"next_id":4`, `"next_id":3`),
  )

  expect saved.contains(sound) and json.try_decode<Plan>(saved.replace(sound, unsound)) is none
}
