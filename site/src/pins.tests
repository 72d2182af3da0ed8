// The budget officer's own cases for pins, and what follows from them. Today is 1 March 2027.
import json
import test_tabs { BrowserTab, css, open_tab, role, wait }
import ./helpers {
  board_of, carry, column_of, errors, form_warnings, listed_as_pinned, move_card, offers, open_plan,
  pick, pins_of, stored_plan, stragglers_of, toggle_pin, total_of,
}
import ./rules/estate { Settings, Wave }
import ./rules/example { example }
import ./rules/fixtures { pin, start }
import ./sample_plans { app_named, granite_plan, small_plan }

with test_tabs

test "a pin starts off, is saved, and can be undone, redone and taken off" {
  tab = open_tab("/")
  expect pins_of(tab).is_empty() and listed_as_pinned(tab).is_empty()
  tab.click("Add application")
  expect not tab.is_checked("Pinned")
  tab.type("Name", "Fax")
  tab.type("New hosting a month", "1")
  tab.click("Pinned")
  tab.click("Save and add another")
  expect not tab.is_checked("Pinned")
  tab.click("Cancel")

  tab.click("Undo")
  expect pins_of(tab).is_empty()
  tab.click("Redo")
  tab.reload()
  expect pins_of(tab) == ["Pinned"] and listed_as_pinned(tab) == ["Fax"]
  toggle_pin(tab, "Fax")
  expect pins_of(tab).is_empty() and listed_as_pinned(tab).is_empty()
}

test "a card with several applications says in words which of them are pinned" {
  tab = open_plan(small_plan())
  toggle_pin(tab, "Pensions")
  expect pins_of(tab) == ["Pensions is pinned"] and listed_as_pinned(tab) == ["Pensions"]
  toggle_pin(tab, "Payroll")
  expect pins_of(tab) == ["Payroll is pinned", "Pensions is pinned"]
}

// Each column's price, and every figure, switch-off and straggler, while Archive is carried.
fn all_figures(tab: BrowserTab) -> List<Text> {
  carry(tab, "Archive", 0)
  figures = tab.texts(css(".summary dd, .fate, .drop-price, #stragglers li"))
  tab.press("escape")
  figures + tab.texts(css(".caption")) + board_of(tab)
}

test "pinning and unpinning change no wave, total, date, straggler or price" {
  set_time_limit(120s)
  tab = open_plan(small_plan())
  before = all_figures(tab)
  name = each("Archive", "Maps", "Pensions")
  for pins in [1, 0] {
    toggle_pin(tab, name)
    expect pins_of(tab).size == pins and all_figures(tab) == before
  }
}

test "a pinned application can be moved by hand, and stays pinned" {
  tab = open_plan(granite_plan(ledger: "Q2 2027", payroll: "Q2 2028"))
  toggle_pin(tab, "Payroll")
  carry(tab, "Payroll", -1)
  expect tab.texts(css("#column-4 :is(h3, .drop-price)")) == ["Q1 2028", "−$138,000"]
  tab.press("space")
  expect total_of(tab) == "$198,000" and tab.texts(css("#column-4 .pinned")) == ["Pinned"]

  tab.click("Edit Payroll")
  tab.type("Wave", "Q4 2027")
  tab.click("Save")
  expect total_of(tab) == "$204,000" and tab.texts(css("#column-3 .pinned")) == ["Pinned"]
}

test "a click on a pinned card's handle, and then on another card, counts as dragging it" {
  tab = open_plan(granite_plan(ledger: "Q2 2027", payroll: "Q2 2028"))
  toggle_pin(tab, "Payroll")
  tab.click("Move Payroll")
  tab.click("Edit Ledger")
  expect not tab.is_visible(css("dialog")) and column_of(tab, "Payroll") == "Q2 2027"
  expect listed_as_pinned(tab) == ["Payroll"] and total_of(tab) == "$216,000"
}

test "a new first wave shifts a pinned application with the rest" {
  tab = open_plan(granite_plan(ledger: "Q2 2027", payroll: "Q2 2028"))
  toggle_pin(tab, "Payroll")
  tab.click("Settings")
  tab.type(css("[name=start]"), "Q3 2027")
  tab.click("Save")
  expect column_of(tab, "Ledger") == "Q3 2027" and column_of(tab, "Payroll") == "Q3 2028"
  expect listed_as_pinned(tab) == ["Payroll"]
}

test "suggestions and Apply all plan the others around a pinned application" {
  tab = open_plan(granite_plan(ledger: "Q2 2027", payroll: "Q2 2028"))
  expect total_of(tab) == "$336,000"
  expect offers(tab) == ["Move Ledger and Payroll to Q1 2028", "−$147,000"]

  toggle_pin(tab, "Ledger")
  expect total_of(tab) == "$336,000" and offers(tab) == ["Move Payroll to Q1 2028", "−$138,000"]
  tab.click("Apply all")
  wait(1s)
  expect column_of(tab, "Ledger") == "Q2 2027"
  expect total_of(tab) == "$198,000" and offers(tab).is_empty()
}

test "a pinned application can be a straggler, and the others may as well wait for it" {
  tab = open_plan(granite_plan(ledger: "Q2 2027", payroll: "Q2 2028"))
  toggle_pin(tab, "Payroll")
  expect stragglers_of(tab) == ["Payroll keeps Granite on longer", "$144,000"]
  expect offers(tab) == ["Move Ledger to Q1 2029", "−$21,000"]
}

test "an application that's pinned in Not scheduled is never scheduled" {
  tab = open_plan(granite_plan(ledger: "Not scheduled", payroll: "Not scheduled"))
  toggle_pin(tab, "Payroll")
  expect total_of(tab) == "$432,000" and offers(tab).is_empty()
  toggle_pin(tab, "Payroll")
  expect offers(tab) == ["Move Ledger and Payroll to Q1 2028", "−$243,000"]
}

test "a suggestion never unschedules a card, even if a pin makes that the cheapest" {
  tab = open_plan(granite_plan(ledger: "Q2 2027", payroll: "Not scheduled"))
  toggle_pin(tab, "Payroll")
  expect total_of(tab) == "$468,000" and offers(tab) == ["Move Ledger to Q1 2029", "−$21,000"]
  carry(tab, "Ledger", 0)
  expect tab.texts(css("#column-0 :is(h3, .drop-price)")) == ["Not scheduled", "−$36,000"]
}

test "a pinned application takes up its place in its wave" {
  var plan = granite_plan(ledger: "Not scheduled", payroll: "Q1 2028")
  payroll = app_named(plan, "Payroll")
  plan.change_settings(Settings { ..plan.settings, wave_size: 1 })
  plan.host_on(payroll, [])
  pin(edit plan, payroll)
  tab = open_plan(plan)
  expect total_of(tab) == "$486,000" and offers(tab) == ["Move Ledger to Q4 2027", "−$294,000"]
}

test "Apply all leaves the example's scheduled applications alone once they're pinned" {
  var plan = example(start + 3)
  scheduled = plan.apps.keys().filter(id => plan.wave_of(id) is not none)
  for id in scheduled { pin(edit plan, id) }
  tab = open_plan(plan)
  tab.click("Apply all")
  wait(5s)
  after = stored_plan(tab)
  expect scheduled.size == 14 and scheduled.all(id => after.wave_of(id) == plan.wave_of(id))
  expect board_of(tab)[0] == "" and offers(tab).is_empty()
}

test "Apply all gives way to a pin that another tab adds while it's searching" {
  var plan = granite_plan(ledger: "Q2 2027", payroll: "Q2 2028")
  tab = open_plan(plan)
  tab.click("Apply all")
  pin(edit plan, app_named(plan, "Ledger"))
  tab.store(:unsent, "plan", json.encode(plan))
  wait(1s)
  expect stored_plan(tab) == plan and tab.is_visible("The plan changed, so the search stopped.")
}

test "unscheduling leaves a pinned application where it is, and is one step to undo" {
  tab = open_plan(granite_plan(ledger: "Q2 2027", payroll: "Q1 2028"))
  toggle_pin(tab, "Ledger")
  expect total_of(tab) == "$198,000"
  tab.click("More")
  tab.click("Unschedule all but the pinned")
  expect column_of(tab, "Ledger") == "Q2 2027" and column_of(tab, "Payroll") == "Not scheduled"

  // Staying put still means that nothing moves, pinned or not.
  expect tab.texts(css("#total dd")) == ["$468,000", "$36,000 more than staying put"]
  tab.click("Undo")
  expect total_of(tab) == "$198,000"
}

test "unscheduling leaves those that are inseparable from a pinned application too" {
  tab = open_plan(small_plan())
  toggle_pin(tab, each("Payroll", "Pensions"))
  tab.click("More")
  tab.click("Unschedule all but the pinned")
  expect board_of(tab) == ["Ledger, Archive, Maps", "Payroll, Pensions", "", "", "", "", ""]
}

test "the menu speaks of pins even if the only one is in Not scheduled" {
  tab = open_plan(small_plan())
  toggle_pin(tab, "Maps")
  tab.click("More")
  tab.click("Unschedule all but the pinned")
  expect tab.texts(css("#total dd")) == ["$216,000", "The same as staying put"]
}

const refusal = "Saving would move Pensions, which is pinned in “Q1 2027”. "
  + "Choose that, or drag its card first."

test "a partner's form can't move a pinned application, but dragging their card does" {
  var plan = small_plan()
  [payroll, pensions, ..] = plan.apps.keys() else panic("there are five")
  pin(edit plan, pensions)
  if each(false, true) { pin(edit plan, payroll) }
  tab = open_plan(plan)
  tab.click("Edit Payroll")
  tab.type("Name", "Wages")
  tab.type("Wave", each("Q3 2027", "Not scheduled"))
  tab.click("Save")
  expect errors(tab) == [refusal] and stored_plan(tab) == plan

  tab.click("Cancel")
  move_card(tab, "Payroll + Pensions", 2)
  expect board_of(tab)[3] == "Payroll, Pensions" and pins_of(tab).has("Pensions is pinned")
}

test "a pinned application's own form takes its partner along" {
  tab = open_plan(small_plan())
  toggle_pin(tab, "Pensions")
  tab.click("Edit Pensions")
  tab.type("Wave", "Q3 2027")
  expect tab.is_visible("Saving also moves Payroll to “Q3 2027”.")
  tab.click("Save")
  expect board_of(tab)[3] == "Payroll, Pensions" and pins_of(tab) == ["Pensions is pinned"]
}

test "marking can't pull a pinned application into another wave, and the form can be mended" {
  set_time_limit(120s)
  tab = open_plan(small_plan())
  toggle_pin(tab, "Pensions")
  tab.click("Edit Ledger")
  partner = each("Pensions", "Payroll")
  pick(tab, "Inseparable from", partner)
  tab.click("Save")
  expect errors(tab) == [refusal]

  joins = each(true, false)
  if joins { tab.type("Wave", "Q1 2027") } else { tab.click("Remove: {partner}") }
  tab.click("Save")
  expect not tab.is_visible(css("dialog")) and column_of(tab, "Pensions") == "Q1 2027"
  expect column_of(tab, "Ledger") == if joins { "Q1 2027" } else { "Q2 2027" }
}

test "an application that's pinned in Not scheduled doesn't follow a new partner out of it" {
  tab = open_plan(small_plan())
  toggle_pin(tab, "Maps")
  tab.click("Edit Maps")
  pick(tab, "Inseparable from", "Archive")
  expect tab.is_visible("Saving also moves Archive to “Not scheduled”.")
  tab.click("Save")
  expect board_of(tab)[0] == "Archive, Maps"
}

test "a pin still counts in the Save that takes it off, and not in the next" {
  tab = open_plan(granite_plan(ledger: "Q4 2027", payroll: "Not scheduled"))
  toggle_pin(tab, "Payroll")
  (is_one_save, warnings, column, total) = each<(Bool, List<Text>, Text, Text)>(
    (true, ["Saving also moves Ledger to “Not scheduled”."], "Not scheduled", "$432,000"),
    (false, [], "Q4 2027", "$198,000"),
  )

  if not is_one_save { toggle_pin(tab, "Payroll") }
  tab.click("Edit Payroll")
  if is_one_save { tab.click("Pinned") }
  pick(tab, "Inseparable from", "Ledger")
  expect form_warnings(tab) == warnings
  tab.click("Save")
  expect column_of(tab, "Ledger") == column and column_of(tab, "Payroll") == column
  expect total_of(tab) == total and pins_of(tab).is_empty()
}

test "a new application joins the partner that's pinned, whichever was picked first" {
  tab = open_plan(small_plan())
  (pinned, column) = each(("Archive", "Q1 2028"), ("Maps", "Not scheduled"))
  toggle_pin(tab, pinned)
  tab.click("Add application")
  tab.type("Name", "Fax")
  tab.type("New hosting a month", "1")
  for name in ["Ledger", pinned] { pick(tab, "Inseparable from", name) }

  // Its own pin changes no wave.
  tab.click("Pinned")
  expect tab.is_visible("Saving also moves Ledger to “{column}”.")
  tab.click("Save")
  expect ["Fax", "Ledger", pinned].all(name => column_of(tab, name) == column)
}
