import ./calendar { first_day }
import ./charges { switch_off }
import ./fixtures { set_notice, start, today }
import ./forecast { forecast_of }
import ./stragglers { find_stragglers }
import ./suggestions { follow_best, improved, suggest }
import ./totals { total_cost }

test "whenever it starts, the example costs more than staying, until every server is emptied" {
  first = start + 3 * each(1..=8)
  var plan = example(first)
  expect forecast_of(plan).saving() < 0 and find_stragglers(plan).size == 3
  while follow_best(plan, first_day(first - 1)) is some(better) { plan = better }
  expect forecast_of(plan).saving() > 0
  expect plan.servers.all((_, server) => switch_off(plan, server) is not none)
}

// Four years have every place that a leap day can fall in.
test "the amounts in README.md's example are the same in whichever quarter it starts" {
  first = start + 3 * each(0..16)
  (plan, eve) = (example(first), first_day(first - 1))
  expect total_cost(plan) == 4_612_780 and forecast_of(plan).saving() == -484_780
  dearest = find_stragglers(plan)[0]
  expect dearest.apps.map(id => plan.name_of(id)) == ["Microfiche index"]
    and dearest.cost == 816_000

  var best = improved(plan, suggest(plan, eve, 4)[0].moves, eve) else panic("it was suggested")
  expect total_cost(best) == 3_798_280
  while follow_best(best, eve) is some(better) { best = better }
  expect total_cost(best) == 2_674_960
  expect best.servers.count((_, server) => switch_off(best, server) is not none) == 6
}

test "without fallback, notice or move costs it saves what it did, and 60 days' notice undoes that" {
  var plan = example(start + 3)
  set_notice(edit plan, 0)
  for id, app in copy plan.apps {
    plan.update_app(id, App { ..app, fallback: none, move_cost: 0 })
  }

  while follow_best(plan, today) is some(better) { plan = better }
  expect forecast_of(plan).saving() == 1_704_140

  var with_notice = copy plan
  set_notice(edit with_notice, 60)
  expect forecast_of(with_notice).saving() == 154_040
  for id, server in plan.servers {
    expect switch_off(with_notice, with_notice.servers[id]) != switch_off(plan, server)
  }
}
