import ./fixtures { Step, build }
import ./totals { server_total }

test "a server's bar covers just the months that it's charged for" (steps: List<Step>) {
  plan = build(steps)
  for _, server in plan.servers {
    months = lifetime_of(plan, server).stretches.sum(stretch => stretch.months)
    expect months * server.cost == server_total(plan, server)
  }
}
