import test_tabs { role, wait }
import ../helpers { open_plan, small_plan, stored_plan }
import ../rules/cards { all_cards }
import ../rules/estate { Settings }
import ../rules/fixtures { today }
import ../rules/listings { app_rows, link_rows, server_rows }

with test_tabs

// The proofs start at the plan's methods, so they can't see a form that passes on the wrong thing.
test "saving any form untouched leaves the whole plan as it is, even if that has changed" {
  set_time_limit(120s)
  var plan = small_plan()
  plan.change_settings(Settings {
    ..plan.settings,
    title: "Treasury",
    currency: :gbp,
    wave_count: 7,
    wave_size: 3,
  })

  [payroll, pensions, ledger, ..] = plan.apps.keys() else panic("there are five")
  plan.bind(ledger, [payroll, pensions], 1)
  plan.host_on(ledger, plan.servers.keys())

  tab = open_plan(plan)
  (section, form) = each(
    ("Board", "Edit Ledger"),
    ("Board", "Edit Archive"),
    ("Board", "Edit Maps"),
    ("Board", "Edit Slate"),
    ("Traffic", "Edit Maps ↔ Ledger"),
    ("Board", "Settings"),
  )

  // Apply all finishes while the form is open.
  is_searching = each(false, true)
  if is_searching { tab.click("Apply all") }
  tab.click(role(:tab, section))
  tab.click(form)
  wait(5s)
  current = stored_plan(tab)
  expect (current != plan) == is_searching

  tab.click("Save")
  expect not tab.is_visible("Save")

  saved = stored_plan(tab)
  expect saved.settings == current.settings and all_cards(saved) == all_cards(current)
  expect app_rows(saved) == app_rows(current)
    and server_rows(saved, today) == server_rows(current, today)
  expect link_rows(saved) == link_rows(current)
}
