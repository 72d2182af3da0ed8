// Names that are hard to see, as a pasted cell or a file may have.
import json
import test_tabs { BrowserTab, css, open_tab, role }
import ./helpers { errors, open_file, open_plan, stored_plan, total_of }
import ./rules/estate { Name, Settings }
import ./rules/fixtures { add_app, add_link, add_server, blank }
import ./rules/plan { Plan }
import ./sample_plans { granite_plan }

with test_tabs

const refusal = "Enter a name of up to 60 characters."

fn plan_with_invisible_names() -> Plan {
  var plan = granite_plan(ledger: "Q2 2027", payroll: "Q2 2028")
  _ = add_app(edit plan, "\u{200e}")
  add_server(edit plan, "\u{ad}", 500, [], renews_after: 5, term: 12)
  plan
}

test "a name or title that can't be seen is refused, as a blank one is" {
  plan = granite_plan(ledger: "Q2 2027", payroll: "Q2 2028")
  tab = open_plan(plan)
  (form, label) = each(("Edit Ledger", "Name"), ("Edit Granite", "Name"), ("Settings", "Title"))
  tab.click(form)
  for name in [
    " ",
    "\u{200e}",
    "\u{ad}",
    "\u{3164}",
    "\u{fe0f}",
    "\u{202a}\u{202c}",
    " \u{200e} ",
  ] {
    tab.type(label, name)
    tab.click("Save")
    expect errors(tab) == [refusal] and stored_plan(tab) == plan
  }

  tab.type(label, "Maps\u{200e}")
  tab.click("Save")
  expect not tab.is_visible("Save") and json.encode(stored_plan(tab)).contains("Maps\u{200e}")
}

test "a file with invisible names opens, and saving the other forms untouched changes nothing" {
  plan = plan_with_invisible_names()
  tab = open_tab("/")
  open_file(tab, json.encode(plan))
  expect total_of(tab) == "$337,000"
  for name in ["Granite", "Ledger", "Payroll"] {
    tab.click("Edit {name}")
    tab.click("Save")
    expect not tab.is_visible("Save") and stored_plan(tab) == plan
  }

  // The one step that Undo has is the opening of the file.
  tab.click("Undo")
  expect tab.is_disabled("Undo")
}

test "an invisible name's own form can't be saved until it's changed" {
  var plan = plan_with_invisible_names()
  plan.change_settings(Settings { ..plan.settings, title: "\u{3164}" })
  tab = open_plan(plan)
  (form, label) = each(("Edit \u{200e}", "Name"), ("Edit \u{ad}", "Name"), ("Settings", "Title"))
  tab.click(form)
  tab.click("Save")
  expect errors(tab) == [refusal] and tab.is_disabled("Undo")
  tab.type(label, "Maps")
  tab.click("Save")
  expect not tab.is_visible("Save") and tab.is_enabled("Undo") and total_of(tab) == "$337,000"
}

test "an invisible name is added by picking it and not by typing it, and can be taken off again" {
  tab = open_plan(plan_with_invisible_names())
  tab.click("Edit Granite")
  tab.type("Applications on it", "\u{200e}")
  tab.click("Save")
  expect not tab.is_visible("Save") and total_of(tab) == "$337,000"

  tab.click("Edit Granite")
  tab.click("Applications on it")
  tab.click(role(:option))
  tab.click("Save")
  expect total_of(tab) == "$517,000"

  tab.click("Edit Granite")
  tab.click("Remove: \u{200e}")
  tab.click("Save")
  expect total_of(tab) == "$337,000"
}

test "saving a form untouched doesn't respell its name" {
  name: Name = each(" Ledger ", "Led\nger")
  var plan = blank()
  _ = add_app(edit plan, name)
  tab = open_plan(plan)
  tab.click(css(".name"))
  tab.click("Save")
  expect not tab.is_visible("Save") and stored_plan(tab) == plan and tab.is_disabled("Undo")
}

// What a browser, a form or a picker might drop, change or split a name at.
const oddities = [
  " ",
  "\t",
  "\n",
  "\r",
  "\r\n",
  "\u{0}",
  "\u{c}",
  "\u{85}",
  "\u{a0}",
  "\u{ad}",
  "\u{301}",
  "\u{200b}",
  "\u{200e}",
  "\u{2028}",
  "\u{2800}",
  "\u{feff}",
  "\u{fb01}",
  ",",
  ";",
  "\"",
  "<b>",
]

test "no form that's saved untouched changes the plan, whatever the names in it" {
  set_time_limit(120s)
  odd = oddities[each(0..oddities.size)]
  name = Name.of("{odd}a{odd}b{odd}") else panic("that's a name")
  var plan = blank()
  plan.change_settings(Settings { ..plan.settings, title: name })
  (first, second) = (add_app(edit plan, name), add_app(edit plan, "Plain"))
  plan.bind(first, [second], 1)
  add_server(edit plan, name, 100, [first, second])
  add_link(edit plan, first, second, 10)

  // These are on no list, and an untouched picker mustn't find them.
  if Name.of(odd) is some(alone) {
    _ = add_app(edit plan, alone)
    add_server(edit plan, alone, 0, [])
  }

  tab = open_plan(plan)
  for (section, opener) in [
    ("Board", css("#column-2 .name:nth-of-type(1)")),
    ("Board", css("#column-2 .name:nth-of-type(2)")),
    ("Board", Text("Settings")),
    ("Servers", css("tbody tr:first-child button")),
    ("Traffic", css("tbody button")),
  ] {
    tab.click(role(:tab, section))
    tab.press_in(opener, "enter")
    tab.click("Save")
    expect not tab.is_visible("Save") and tab.is_disabled("Undo")
    expect json.encode(stored_plan(tab)) == json.encode(plan)
  }
}
