import json
import test_tabs { BrowserTab, role }
import ../helpers { open_plan, small_plan }
import ../rules/cards { all_cards }
import ../rules/estate { Settings }
import ../rules/listings { app_rows, link_rows, server_rows }
import ../rules/plan { Plan }

with test_tabs

fn stored_plan(tab: BrowserTab) -> Plan {
  json.try_decode<Plan>(tab.stored(:local, "plan") else "") else panic("no plan was saved")
}

// The proofs start at the plan's methods, so they can't see a form that passes on the wrong thing.
test "saving any form untouched leaves the whole plan as it was" {
  set_time_limit(120s)
  var plan = small_plan()
  plan.change_settings(Settings {
    ..plan.settings,
    title: "Treasury",
    currency: :gbp,
    wave_count: 7,
    wave_size: 3,
  })

  [payroll, pensions, ledger, ..] = plan.apps.keys() else panic("there are five")
  plan.bind(ledger, [payroll, pensions], 1)
  plan.host_on(ledger, plan.servers.keys())

  tab = open_plan(plan)
  (section, form) = each(
    ("Board", "Edit Ledger"),
    ("Board", "Edit Maps"),
    ("Board", "Edit Slate"),
    ("Traffic", "Edit Maps ↔ Ledger"),
    ("Board", "Settings"),
  )

  tab.click(role(:tab, section))
  tab.click(form)
  tab.click("Save")
  expect not tab.is_visible("Save")

  saved = stored_plan(tab)
  expect saved.settings == plan.settings and all_cards(saved) == all_cards(plan)
  expect app_rows(saved) == app_rows(plan) and server_rows(saved) == server_rows(plan)
  expect link_rows(saved) == link_rows(plan)
}
