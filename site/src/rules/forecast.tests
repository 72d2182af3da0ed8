import ./estate { App }
import ./fixtures { Step, Which, build }
import ./stragglers { find_stragglers }
import ./switch_offs { switch_offs }
import ./waves { columns }

fn with_bills(totals: [Int]) -> Forecast {
  bills = totals.map(old_hosting => Bill { old_hosting })
  Forecast { start: 100, staying: totals.map(_ => 10), sum: add_up(bills), bills }
}

test "a plan pays back once it has made up for the dear months, and stays ahead" {
  expect with_bills([14, 14, 6, 6, 6, 6]).payback() == 104
  expect with_bills([9, 14, 6, 6]).payback() == 102
  expect with_bills([6, 6, 20]).payback() is none
  expect with_bills([10, 10]).payback() is none
}

test "each column's price is what a drop there would add to the bills" (steps: List<Step>) {
  plan = build(steps)
  id = plan.apps.keys()[0]
  waves = columns(plan)
  for i, price in price_moves(plan, id, waves) {
    var dropped = copy plan
    dropped.move(id, waves[i])
    expect price == forecast_of(dropped).sum.total() - forecast_of(plan).sum.total()
  }
}

test "a pin changes no figure, switch-off, straggler or price" (steps: List<Step>, which: Which) {
  plan = build(steps)
  id = plan.apps.keys()[which]
  var after = copy plan
  after.update_app(id, App { ..plan.apps[id], is_pinned: not plan.is_pinned(id) })
  expect forecast_of(after) == forecast_of(plan) and switch_offs(after) == switch_offs(plan)
  expect find_stragglers(after) == find_stragglers(plan)
  for other, _ in plan.apps {
    expect price_moves(after, other, columns(after)) == price_moves(plan, other, columns(plan))
  }
}
