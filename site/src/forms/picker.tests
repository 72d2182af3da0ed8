import test_tabs { BrowserTab, css, role }
import ../helpers { chips, open_plan, stored_plan, total_of }
import ../rules/fixtures { add_app, add_server, blank }
import ../rules/names { Name }
import ../rules/plan { Plan }
import ../sample_plans { granite_plan }

with test_tabs

test "in every picker, Enter takes the name that's typed, whichever others contain it" {
  // Each is inside those before it, as the list's search sees them.
  names: List<Text> = ["Old resumes", "Résumés", "Resumes", "Resume", "Sum"]
  var plan = blank()
  for name in names { add_server(edit plan, name, 1, [add_app(edit plan, name)]) }

  (form, picker) = each(
    ("Add application", "Runs on"),
    ("Add application", "Inseparable from"),
    ("Add server", "Applications on it"),
  )

  tab = open_plan(plan)
  tab.click(form)
  for name in names.reversed() {
    tab.type(picker, name)
    tab.press("enter")
    expect chips(tab).last() == "{name} ×"
  }
}

fn archive_plan() -> Plan {
  var plan = granite_plan(ledger: "Q2 2027", payroll: "Q1 2028")
  _ = add_app(edit plan, "Payroll archive", hosting: 100)
  plan
}

test "Enter adds nothing for an empty field, a name that's chosen, or the application's own" {
  tab = open_plan(archive_plan())
  (form, picker, text) = each(
    ("Edit Granite", "Applications on it", ""),
    ("Edit Granite", "Applications on it", "Payroll"),
    ("Edit Payroll", "Inseparable from", "Payroll"),
  )

  tab.click(form)
  tab.click(picker)
  if not text.is_empty() { tab.type(picker, text) }
  tab.press("enter")
  expect not chips(tab).has("Payroll archive ×")
  expect stored_plan(tab) == archive_plan() and total_of(tab) == "$198,000"
}

test "Enter still adds the first match for part of a name" {
  tab = open_plan(archive_plan())
  tab.click("Edit Granite")
  tab.type("Applications on it", "arch")
  tab.press("enter")
  expect chips(tab) == ["Ledger ×", "Payroll ×", "Payroll archive ×"]
  tab.click("Save")
  expect total_of(tab) == "$522,000"
}

// Every picker has chosen "Pay", and lists longer names that contain that or the form's own name.
// The form's amount is left blank, so that it stays open if Enter tries to save it.
fn open_picker(tab: BrowserTab, form: Str, picker: Str) {
  tab.click(form)
  tab.type(css("[name=hosting], [name=cost]"), "")
  tab.click(picker)
}

fn similar_names() -> Plan {
  var plan = blank()
  (own, pay) = (add_app(edit plan, "Own"), add_app(edit plan, "Pay"))
  plan.bind(own, [pay], none)
  add_server(edit plan, "Pay", 1, [own])
  add_server(edit plan, "Host", 1, [pay])
  names: List<Name> = ["Own pay 1", "Own pay 2", "Own pay 3", "\u{200e}"]
  for name in names { add_server(edit plan, name, 1, [add_app(edit plan, name)]) }

  plan
}

const pickers = [
  ("Edit Own", "Runs on"), ("Edit Own", "Inseparable from"), ("Edit Host", "Applications on it"),
]

// What may have been done in a picker before Enter is pressed. None of it asks for another name.
type Lead =
  | nothing
  | spaces
  | invisible
  | chosen
  | chosen_respelled
  | erased
  | arrowed_then_typed
  | chip_erased
  | reopened
  | pointed_at
  | picked_by_typing
  | picked_by_arrow
  | picked_by_click

test "in every picker, Enter adds nothing unless it's asked to, whatever came before" {
  set_time_limit(120s)
  (form, picker) = pickers[each(0..pickers.size)]
  tab = open_plan(similar_names())
  for lead in Lead.all {
    open_picker(tab, form, picker)
    match lead {
      :nothing => {}
      :spaces => tab.type(picker, "  ")
      :invisible => tab.type(picker, "\u{200e}")
      :chosen => tab.type(picker, "Pay")
      :chosen_respelled => tab.type(picker, " PAY ")
      :erased => for key in ["p", "backspace"] { tab.press(key) }
      :arrowed_then_typed => for key in ["p", "a", "down", "y"] { tab.press(key) }
      :chip_erased => tab.press("backspace")
      :reopened => {
        for key in ["down", "escape"] { tab.press(key) }
        tab.click(picker)
      }
      :pointed_at => tab.hover(role(:option, "Own pay 2"))
      :picked_by_typing => for key in ["2", "enter"] { tab.press(key) }
      :picked_by_arrow => for key in ["down", "enter"] { tab.press(key) }
      :picked_by_click => tab.click(role(:option, "Own pay 2"))
    }

    before = chips(tab)
    expect tab.is_focused(picker)
    tab.press("enter")
    expect (lead, chips(tab)) == (lead, before)
    tab.click("Cancel")
  }
}

test "in every picker, the arrows and a click add a name that Enter alone wouldn't" {
  set_time_limit(120s)
  (form, picker) = pickers[each(0..pickers.size)]
  tab = open_plan(similar_names())
  for (text, is_by_arrow) in [("", true), ("", false), ("Pay", true), ("Pay", false)] {
    open_picker(tab, form, picker)
    if not text.is_empty() { tab.type(picker, text) }
    expect not chips(tab).has("Own pay 1 ×")
    if is_by_arrow {
      for _ in 0..5 {
        tab.press("down")
        if active_option(tab, picker) == "Own pay 1" { break }
      }

      tab.press("enter")
    } else {
      tab.click(role(:option, "Own pay 1"))
    }

    expect chips(tab).has("Own pay 1 ×") and chips(tab).count(chip => chip.contains("Own pay")) == 1
    tab.click("Cancel")
  }
}

fn active_option(tab: BrowserTab, picker: Str) -> Text? {
  tab.texts(css("[id='{try tab.attribute(picker, "aria-activedescendant")}']")).first()
}

test "Enter adds no partner for the application's own name, as it's saved or as it's typed" {
  tab = open_plan(similar_names())
  (form, name, text) = each(
    ("Edit Own", "Own", "own "),
    ("Edit Own", "Own pay", "Own"),
    ("Edit Own", "Own pay", "Own pay"),
    ("Add application", "Own pay", "Own pay"),
  )

  open_picker(tab, form, "Inseparable from")
  tab.type("Name", name)
  before = chips(tab)
  tab.type("Inseparable from", text)
  tab.press("enter")
  expect chips(tab) == before
}

test "the list shows only names, and one arrow reaches the first, whether it's open or not" {
  var plan = archive_plan()
  _ = add_app(edit plan, "\u{200e}")
  tab = open_plan(plan)
  tab.click("Edit Ledger")
  picker = "Inseparable from"
  tab.click(picker)
  expect tab.texts(css(".picker [role=option]")) == ["Payroll", "Payroll archive", "\u{200e}"]
  for key in each<List<Text>>([], ["escape"], ["enter"], ["tab"]) { tab.press(key) }
  tab.press_in(picker, "down")
  tab.press("enter")
  expect chips(tab) == ["Granite ×", "Payroll ×"]
}

test "an Enter that adds no partner leaves the wave that was chosen" {
  tab = open_plan(similar_names())
  tab.click("Edit Own")
  tab.type("Wave", "Q2 2027")
  tab.click("Save")

  tab.click("Edit Own")
  tab.type("Wave", "Not scheduled")
  tab.click("Inseparable from")
  tab.press("enter")
  expect tab.value("Wave") == ""
}
