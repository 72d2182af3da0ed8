import ./fixtures { Step, build, today }
import ./listings { app_rows, link_rows, server_rows }
import ./totals { total_cost }

test "the quarters add up to the budget's total, and so do the tables" (steps: List<Step>) {
  plan = build(steps)
  rows = budget_rows(plan)
  (quarters, whole) = (rows[..12], rows[12])
  expect whole.total == total_cost(plan) and whole.total == quarters.sum(each => each.total)
  expect whole.saved_so_far == quarters.sum(each => each.staying - each.total)
  expect whole.saved_so_far == quarters[11].saved_so_far

  expect whole.old_hosting == server_rows(plan, today).sum(each => each.total)
  expect whole.new_hosting + whole.moves == app_rows(plan).sum(each => each.total)
  expect whole.moves
    == app_rows(plan).filter(each => each.wave is not none).sum(each => each.move_cost)
  expect whole.traffic == link_rows(plan).sum(each => each.monthly * each.months)
}
