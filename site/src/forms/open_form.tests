import json
import test_tabs { css, wait }
import time
import ../helpers { field, open_plan, pick, stored_plan }
import ../rules/contract { Contract }
import ../rules/estate { Server, Settings }
import ../rules/fixtures { add_app, add_link }
import ../sample_plans { small_plan }

with test_tabs

test "a form that adds something outlasts another tab's change, and saves what it then shows" {
  set_time_limit(120s)
  var plan = small_plan()
  [_, _, ledger, archive, maps] = plan.apps.keys() else panic("there are five")
  tab = open_plan(plan)
  form = each("Add application", "Add server", "Add traffic")
  tab.click(form)
  match form {
    "Add application" => {
      tab.type("Name", "New")
      tab.type("New hosting a month", "7")
      tab.type("Wave", "Q2 2028")
      for name in ["Ledger", "Archive"] { pick(tab, "Inseparable from", name) }
    }
    "Add server" => {
      tab.type("Name", "New")
      tab.type("Cost a month", "7")
      tab.type(field("renews_on"), "2027-10-01")
      for name in ["Ledger", "Archive"] { pick(tab, "Applications on it", name) }
    }
    else => {
      tab.type("Between", "Maps")
      tab.type("And", "Payroll")
      tab.type(field("volume"), "7")
    }
  }

  // This takes away a name and the wave that were chosen, and shifts the lists' other entries.
  plan.remove_app(archive)
  plan.change_settings(Settings { ..plan.settings, wave_count: 3 })
  _ = add_app(edit plan, "Accounts")
  tab.store(:unsent, "plan", json.encode(plan))
  wait(1s)
  if form == "Add application" { expect tab.value("Wave") == "1" }
  tab.click("Save")
  expect not tab.is_visible(css("dialog"))

  match form {
    "Add application" => plan.bind(add_app(edit plan, "New", hosting: 7), [ledger], 1)
    "Add server" => {
      contract = Contract { renews_on: time.Date { year: 2027, month: 10, day: 1 }, term: 12 }
      _ = plan.save_server(none, Server { name: "New", cost: 7, contract, apps: [ledger] })
    }
    else => add_link(edit plan, maps, plan.apps.keys()[0], 7)
  }

  expect stored_plan(tab) == plan
}
