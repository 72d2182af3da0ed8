import test_tabs { BrowserTab, css, role }
import ../helpers { granite_plan, open_plan, stored_plan, total_of }
import ../rules/fixtures { add_app, add_server, blank }
import ../rules/plan { Plan }

with test_tabs

test "in every picker, Enter takes the name that's typed, whichever others contain it" {
  // Each is inside those before it, as the list's search sees them.
  names: List<Text> = ["Old resumes", "Résumés", "Resumes", "Resume", "Sum"]
  var plan = blank()
  for name in names { add_server(edit plan, name, 1, [add_app(edit plan, name)]) }

  (form, picker) = each(
    ("Add application", "Runs on"),
    ("Add application", "Inseparable from"),
    ("Add server", "Applications on it"),
  )

  tab = open_plan(plan)
  tab.click(form)
  for name in names.reversed() {
    tab.type(picker, name)
    tab.press("enter")
    expect tab.texts(css(".chip")).last() == "{name} ×"
  }
}

fn archive_plan() -> Plan {
  var plan = granite_plan(0, 3)
  _ = add_app(edit plan, "Payroll archive", hosting: 100)
  plan
}

fn chips(tab: BrowserTab) -> List<Text> { tab.texts(css(".chip")) }

test "Enter adds nothing for an empty field, a name that's chosen, or the application's own" {
  tab = open_plan(archive_plan())
  (form, picker, text) = each(
    ("Edit Granite", "Applications on it", ""),
    ("Edit Granite", "Applications on it", "Payroll"),
    ("Edit Payroll", "Inseparable from", "Payroll"),
  )

  tab.click(form)
  tab.click(picker)
  if not text.is_empty() { tab.type(picker, text) }
  tab.press("enter")
  expect not chips(tab).has("Payroll archive ×")
  expect stored_plan(tab) == archive_plan() and total_of(tab) == "$198,000"
}

test "Enter still adds the first match for part of a name" {
  tab = open_plan(archive_plan())
  tab.click("Edit Granite")
  tab.type("Applications on it", "arch")
  tab.press("enter")
  expect chips(tab) == ["Ledger ×", "Payroll ×", "Payroll archive ×"]
  tab.click("Save")
  expect total_of(tab) == "$522,000"
}
