import json
import test_tabs { css, role, wait }
import time
import ../helpers { field, move_card, open_plan, pick, stored_plan }
import ../rules/contract { Contract }
import ../rules/estate { App, Server, Settings }
import ../rules/fixtures { add_app, add_link, set_notice }
import ../sample_plans { small_plan }

with test_tabs

// The proofs start at the plan's methods, so they can't see a form that passes on the wrong thing.
test "saving any form untouched leaves the whole plan as it is, even if that has changed" {
  set_time_limit(120s)
  var plan = small_plan()
  plan.change_settings(Settings {
    ..plan.settings,
    title: "Treasury",
    currency: :gbp,
    wave_count: 7,
    wave_size: 3,
    usual_fallback: 1,
  })

  [payroll, pensions, ledger, ..] = plan.apps.keys() else panic("there are five")
  plan.bind(ledger, [payroll, pensions], 1)
  plan.host_on(ledger, plan.servers.keys())
  set_notice(edit plan, 10)
  plan.update_app(ledger, App { ..plan.apps[ledger], fallback: 0, move_cost: 900, is_pinned: true })

  tab = open_plan(plan)
  (section, form) = each(
    ("Board", "Edit Ledger"),
    ("Board", "Edit Archive"),
    ("Board", "Edit Maps"),
    ("Board", "Edit Slate"),
    ("Traffic", "Edit Maps ↔ Ledger"),
    ("Board", "Settings"),
  )

  // Apply all finishes while the form is open.
  is_searching = each(false, true)
  if is_searching { tab.click("Apply all") }
  tab.click(role(:tab, section))
  tab.click(form)
  wait(5s)
  current = stored_plan(tab)
  expect (current != plan) == is_searching

  tab.click("Save")
  expect not tab.is_visible("Save")

  expect json.encode(stored_plan(tab)) == json.encode(current)
  expect tab.is_enabled("Undo") == is_searching
}

test "a Save that changes nothing keeps Redo, even if a name was taken out and put back" {
  set_time_limit(120s)
  var plan = small_plan()
  [payroll, pensions, ledger, ..] = plan.apps.keys() else panic("there are five")
  plan.bind(ledger, [payroll, pensions], 1)
  plan.host_on(payroll, plan.servers.keys())

  tab = open_plan(plan)
  move_card(tab, "Archive", -2)
  tab.click("Undo")
  (form, picker, name) = each(
    ("Edit Payroll", "Runs on", "Granite"),
    ("Edit Payroll", "Inseparable from", "Pensions"),
    ("Edit Granite", "Applications on it", "Pensions"),
  )

  tab.click(form)
  tab.click("Remove: {name}")
  pick(tab, picker, name)
  tab.click("Save")
  expect not tab.is_visible("Save") and stored_plan(tab) == plan
  expect tab.is_disabled("Undo") and tab.is_enabled("Redo")
}

test "a form that adds something outlasts another tab's change, and saves what it then shows" {
  set_time_limit(120s)
  var plan = small_plan()
  [_, _, ledger, archive, maps] = plan.apps.keys() else panic("there are five")
  tab = open_plan(plan)
  form = each("Add application", "Add server", "Add traffic")
  tab.click(form)
  match form {
    "Add application" => {
      tab.type("Name", "New")
      tab.type("New hosting a month", "7")
      tab.type("Wave", "Q2 2028")
      for name in ["Ledger", "Archive"] { pick(tab, "Inseparable from", name) }
    }
    "Add server" => {
      tab.type("Name", "New")
      tab.type("Cost a month", "7")
      tab.type(field("renews_on"), "2027-10-01")
      for name in ["Ledger", "Archive"] { pick(tab, "Applications on it", name) }
    }
    else => {
      tab.type("Between", "Maps")
      tab.type("And", "Payroll")
      tab.type(field("volume"), "7")
    }
  }

  // This takes away a name and the wave that were chosen, and shifts the lists' other entries.
  plan.remove_app(archive)
  plan.change_settings(Settings { ..plan.settings, wave_count: 3 })
  _ = add_app(edit plan, "Accounts")
  tab.store(:unsent, "plan", json.encode(plan))
  wait(1s)
  if form == "Add application" { expect tab.value("Wave") == "1" }
  tab.click("Save")
  expect not tab.is_visible(css("dialog"))

  match form {
    "Add application" => plan.bind(add_app(edit plan, "New", hosting: 7), [ledger], 1)
    "Add server" => {
      contract = Contract { renews_on: time.Date { year: 2027, month: 10, day: 1 }, term: 12 }
      _ = plan.save_server(none, Server { name: "New", cost: 7, contract, apps: [ledger] })
    }
    else => add_link(edit plan, maps, plan.apps.keys()[0], 7)
  }

  expect stored_plan(tab) == plan
}
