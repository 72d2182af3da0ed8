import ./fixtures { Days, Step, build, day, start }
import ./switch_offs { switch_offs }

test "each coming switch-off is listed, with the days that its last application has to spare" (
  steps: List<Step>,
  days: Days,
) {
  (plan, today) = (build(steps), day(days))
  listed = notices(plan, today)
  expect listed.map(notice => notice.off).sorted()
    == switch_offs(plan).map(off => off.date).filter(date => date >= today)
  expect listed.map(notice => notice.due) == listed.map(notice => notice.due).sorted()

  for notice in listed {
    spare = plan.servers[notice.id].apps.map(id => {
      wave = plan.wave_of(id) else panic("a server with an unscheduled application stays on")
      fallback = plan.apps[id].fallback else plan.settings.usual_fallback
      time.days_between(first_day(start + 3 * wave + fallback), notice.due)
    })

    expect notice.days_to_spare == spare.min() and spare.all(count => count >= 0)
  }
}
