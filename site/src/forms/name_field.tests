// How the forms take names, including the invisible ones that a pasted cell or a file may have.
import json
import test_tabs { role }
import ../helpers { enter, errors, open_plan, rows_in, stored_plan, total_of }
import ../rules/estate { App, Settings }
import ../sample_plans { granite_plan, place, plan_with_invisible_names }

with test_tabs

const refusal = "Enter a name of up to 60 characters."

test "a name or title that can't be seen is refused, as a blank one is" {
  plan = granite_plan(ledger: "Q2 2027", payroll: "Q2 2028")
  tab = open_plan(plan)
  (form, label) = each(("Edit Ledger", "Name"), ("Edit Granite", "Name"), ("Settings", "Title"))
  tab.click(form)
  for name in [
    " ",
    "\u{200e}",
    "\u{ad}",
    "\u{3164}",
    "\u{fe0f}",
    "\u{202a}\u{202c}",
    " \u{200e} ",
  ] {
    tab.type(label, name)
    tab.click("Save")
    expect errors(tab) == [refusal] and stored_plan(tab) == plan
  }

  tab.type(label, "Maps\u{200e}")
  tab.click("Save")
  expect not tab.is_visible("Save") and json.encode(stored_plan(tab)).contains("Maps\u{200e}")
}

test "an invisible name's own form can't be saved until it's changed" {
  var plan = plan_with_invisible_names()
  plan.change_settings(Settings { ..plan.settings, title: "\u{3164}" })
  tab = open_plan(plan)
  (form, label) = each(("Edit \u{200e}", "Name"), ("Edit \u{ad}", "Name"), ("Settings", "Title"))
  tab.click(form)
  tab.click("Save")
  expect errors(tab) == [refusal] and tab.is_disabled("Undo")
  tab.type(label, "Maps")
  tab.click("Save")
  expect not tab.is_visible("Save") and tab.is_enabled("Undo") and total_of(tab) == "$337,000"
}

test "an invisible name is added by picking it and not by typing it, and can be taken off again" {
  tab = open_plan(plan_with_invisible_names())
  tab.click("Edit Granite")
  tab.type("Applications on it", "\u{200e}")
  tab.click("Save")
  expect not tab.is_visible("Save") and total_of(tab) == "$337,000"

  tab.click("Edit Granite")
  tab.click("Applications on it")
  tab.click(role(:option))
  tab.click("Save")
  expect total_of(tab) == "$517,000"

  tab.click("Edit Granite")
  tab.click("Remove: \u{200e}")
  tab.click("Save")
  expect total_of(tab) == "$337,000"
}

test "an invisible part of a typed list is passed over" {
  var plan = granite_plan(ledger: "Q2 2027", payroll: "Q2 2028")
  place(edit plan, App { name: "Maps", hosting: 100 }, "Q1 2028")
  place(edit plan, App { name: "Rates", hosting: 100 }, "Q1 2028")
  tab = open_plan(plan)
  tab.click("Edit Granite")
  tab.type("Applications on it", "Maps, \u{200e}, Rates")
  tab.click("Save")
  expect rows_in(tab, "Servers")[0].starts_with("Granite | Ledger, Maps, Payroll, Rates |")
}

test "a new name is saved without the spaces at its ends, but a title keeps them" {
  tab = open_plan(granite_plan(ledger: "Q2 2027", payroll: "Q2 2028"))
  enter(tab, "Edit Ledger", "name", " Books ")
  enter(tab, "Edit Granite", "name", " Oak ")
  enter(tab, "Settings", "title", " Treasury ")
  saved = stored_plan(tab)
  expect saved.apps.values()[0].name == "Books" and saved.servers.values()[0].name == "Oak"
  expect saved.settings.title == " Treasury "
}
