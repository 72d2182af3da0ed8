import ./estate { Settings }
import ./fixtures { add_app, add_link, add_server, blank, start }

test "a shared server is billed in full until the renewal after its last application leaves" {
  var plan = blank()
  apps = [add_app(edit plan, "A", wave: 0), add_app(edit plan, "B", wave: 2)]
  server = plan.servers[add_server(edit plan, "S", 900, apps, renews_after: 4, term: 12)]
  expect switch_off(plan, server) == start + 16
  expect [0, 6, 15, 16].map(it => server_charge(plan, server, start + it)) == [900, 900, 900, 0]
  expect [0, 6, 15, 16].map(it => vacated_charge(plan, server, start + it)) == [450, 900, 900, 0]
}

test "one application that stays keeps its server for good" {
  var plan = blank()
  apps = [add_app(edit plan, "A", wave: 0), add_app(edit plan, "B")]
  server = plan.servers[add_server(edit plan, "S", 900, apps)]
  expect switch_off(plan, server) is none
  expect server_charge(plan, server, start + 500) == 900
}

test "a server with nothing on it ends on the date that was entered" {
  var plan = blank()
  months = each(-5, 0, 7)
  id = add_server(edit plan, "S", 900, [], renews_after: months, term: 12, notice: each(0, 365))
  server = plan.servers[id]
  expect switch_off(plan, server) == start + months
  expect vacated_charge(plan, server, start) == 0
}

test "traffic is charged from the first move until the second, whichever end goes first" {
  var plan = blank()
  (a, b) = (add_app(edit plan, "A", wave: 3), add_app(edit plan, "B", wave: 1))
  add_link(edit plan, a, b, 1005)
  link = plan.links.values()[0]
  expect [2, 3, 8, 9].map(it => link_charge(plan, link, start + it)) == [0, 101, 101, 0]
}

test "a fallback keeps a server on, and inseparable applications each have their own" {
  var plan = blank()
  plan.change_settings(Settings { ..plan.settings, usual_fallback: 5 })
  apps = [
    add_app(edit plan, "Usual"),
    add_app(edit plan, "None", fallback: 0),
    add_app(edit plan, "Long", fallback: 12),
  ]
  plan.bind(apps[0], apps[1..], 1)
  for id in apps { add_server(edit plan, "S", 900, [id]) }
  expect plan.servers.values().map(server => switch_off(plan, server))
    == [some(start + 8), some(start + 3), some(start + 15)]

  // Its share counts as vacated from the move, and not from the end of its fallback.
  expect [2, 3, 7, 8].map(it => vacated_charge(plan, plan.servers.values()[0], start + it))
    == [0, 900, 900, 0]
}

test "a move is charged in its wave's first month, whatever its fallback, and not if it's unscheduled" {
  var plan = blank()
  id = add_app(edit plan, "A", wave: 1, fallback: 2, move_cost: 700)
  expect [2, 3, 4, 5].map(it => move_charge(plan, id, start + it)) == [0, 700, 0, 0]
  plan.move(id, none)
  expect plan.settings.months().all(month => move_charge(plan, id, month) == 0)
}
