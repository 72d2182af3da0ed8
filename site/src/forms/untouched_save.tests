// A form that's saved untouched leaves the plan, Undo and Redo just as they were.
import json
import test_tabs { css, open_tab, role, wait }
import ../helpers { board_of, chips, move_card, open_file, open_plan, pick, stored_plan, total_of }
import ../rules/estate { App, Settings }
import ../rules/fixtures { add_app, add_link, add_server, blank, set_notice }
import ../rules/names { Name }
import ../sample_plans { plan_with_invisible_names, small_plan }

with test_tabs

test "a form opens with what's saved, and saving it untouched changes nothing" {
  tab = open_plan(small_plan())
  tab.click("Edit Maps")
  expect tab.value("Name") == "Maps" and tab.value("New hosting a month") == "100"
  tab.type("Wave", "Q1 2027")
  tab.click("Save")
  expect tab.texts(css(".early")) == ["Not ready until Q3 2027"]

  (board, total) = (board_of(tab), total_of(tab))
  tab.click("Edit Pensions")
  expect chips(tab) == ["Granite ×", "Payroll ×"]
  tab.click("Save")
  expect board_of(tab) == board and total_of(tab) == total
  expect tab.is_visible("Inseparable")
}

test "saving an untouched application leaves Undo and Redo as they were" {
  tab = open_tab("/")
  move_card(tab, "Email", 1)
  moved = board_of(tab)
  tab.click("Undo")
  tab.click("Edit Ledger")
  tab.click("Save")
  expect tab.is_disabled("Undo")
  tab.click("Redo")
  expect board_of(tab) == moved
}

// The proofs start at the plan's methods, so they can't see a form that passes on the wrong thing.
test "saving any form untouched leaves the whole plan as it is, even if that has changed" {
  set_time_limit(120s)
  var plan = small_plan()
  plan.change_settings(Settings {
    ..plan.settings,
    title: "Treasury",
    currency: :gbp,
    wave_count: 7,
    wave_size: 3,
    usual_fallback: 1,
  })

  [payroll, pensions, ledger, ..] = plan.apps.keys() else panic("there are five")
  plan.bind(ledger, [payroll, pensions], 1)
  plan.host_on(ledger, plan.servers.keys())
  set_notice(edit plan, 10)
  plan.update_app(ledger, App { ..plan.apps[ledger], fallback: 0, move_cost: 900, is_pinned: true })

  tab = open_plan(plan)
  (section, form) = each(
    ("Board", "Edit Ledger"),
    ("Board", "Edit Archive"),
    ("Board", "Edit Maps"),
    ("Board", "Edit Slate"),
    ("Traffic", "Edit Maps ↔ Ledger"),
    ("Board", "Settings"),
  )

  // Apply all finishes while the form is open.
  is_searching = each(false, true)
  if is_searching { tab.click("Apply all") }
  tab.click(role(:tab, section))
  tab.click(form)
  wait(5s)
  current = stored_plan(tab)
  expect (current != plan) == is_searching

  tab.click("Save")
  expect not tab.is_visible("Save")

  expect json.encode(stored_plan(tab)) == json.encode(current)
  expect tab.is_enabled("Undo") == is_searching
}

test "a Save that changes nothing keeps Redo, even if a name was taken out and put back" {
  set_time_limit(120s)
  var plan = small_plan()
  [payroll, pensions, ledger, ..] = plan.apps.keys() else panic("there are five")
  plan.bind(ledger, [payroll, pensions], 1)
  plan.host_on(payroll, plan.servers.keys())

  tab = open_plan(plan)
  move_card(tab, "Archive", -2)
  tab.click("Undo")
  (form, picker, name) = each(
    ("Edit Payroll", "Runs on", "Granite"),
    ("Edit Payroll", "Inseparable from", "Pensions"),
    ("Edit Granite", "Applications on it", "Pensions"),
  )

  tab.click(form)
  tab.click("Remove: {name}")
  pick(tab, picker, name)
  tab.click("Save")
  expect not tab.is_visible("Save") and stored_plan(tab) == plan
  expect tab.is_disabled("Undo") and tab.is_enabled("Redo")
}

test "a file with invisible names opens, and saving the other forms untouched changes nothing" {
  plan = plan_with_invisible_names()
  tab = open_tab("/")
  open_file(tab, json.encode(plan))
  expect total_of(tab) == "$337,000"
  for name in ["Granite", "Ledger", "Payroll"] {
    tab.click("Edit {name}")
    tab.click("Save")
    expect not tab.is_visible("Save") and stored_plan(tab) == plan
  }

  // The one step that Undo has is the opening of the file.
  tab.click("Undo")
  expect tab.is_disabled("Undo")
}

test "saving a form untouched doesn't respell its name" {
  name: Name = each(" Ledger ", "Led\nger")
  var plan = blank()
  _ = add_app(edit plan, name)
  tab = open_plan(plan)
  tab.click(css(".name"))
  tab.click("Save")
  expect not tab.is_visible("Save") and stored_plan(tab) == plan and tab.is_disabled("Undo")
}

// What a browser, a form or a picker might drop, change or split a name at.
const oddities = [
  " ",
  "\t",
  "\n",
  "\r",
  "\r\n",
  "\u{0}",
  "\u{c}",
  "\u{85}",
  "\u{a0}",
  "\u{ad}",
  "\u{301}",
  "\u{200b}",
  "\u{200e}",
  "\u{2028}",
  "\u{2800}",
  "\u{feff}",
  "\u{fb01}",
  ",",
  ";",
  "\"",
  "<b>",
]

test "no form that's saved untouched changes the plan, whatever the names in it" {
  set_time_limit(120s)
  odd = oddities[each(0..oddities.size)]
  name = Name.of("{odd}a{odd}b{odd}") else panic("that's a name")
  var plan = blank()
  plan.change_settings(Settings { ..plan.settings, title: name })
  (first, second) = (add_app(edit plan, name), add_app(edit plan, "Plain"))
  plan.bind(first, [second], 1)
  add_server(edit plan, name, 100, [first, second])
  add_link(edit plan, first, second, 10)

  // These are on no list, and an untouched picker mustn't find them.
  if Name.of(odd) is some(alone) {
    _ = add_app(edit plan, alone)
    add_server(edit plan, alone, 0, [])
  }

  tab = open_plan(plan)
  for (section, opener) in [
    ("Board", css("#column-2 .name:nth-of-type(1)")),
    ("Board", css("#column-2 .name:nth-of-type(2)")),
    ("Board", Text("Settings")),
    ("Servers", css("tbody tr:first-child button")),
    ("Traffic", css("tbody button")),
  ] {
    tab.click(role(:tab, section))
    tab.press_in(opener, "enter")
    tab.click("Save")
    expect not tab.is_visible("Save") and tab.is_disabled("Undo")
    expect json.encode(stored_plan(tab)) == json.encode(plan)
  }
}
