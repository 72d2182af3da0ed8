import test_tabs { css, open_tab, role, wait }
import ../helpers {
  board_of, chips, click_slowly, clock_on_the_eve, errors, field, form_warnings, open_plan, pick,
  rows_of, stored_plan, total_of,
}
import ../sample_plans { small_plan }

with test_tabs

test "a new application goes on the board, and keeps its server on" {
  tab = open_plan(small_plan())
  tab.click("Add application")
  tab.type("Name", " Fax ")
  tab.type("New hosting a month", "1,200")
  pick(tab, "Runs on", "Granite")
  tab.click("Save")
  expect board_of(tab)[0] == "Maps, Fax" and not tab.is_visible(css("dialog"))
  expect tab.texts(css("#column-0 .price")) == ["$100/mo", "$1,200/mo"]
  expect total_of(tab) == "$251,250"
}

test "marking two as inseparable warns that one will move, and puts them on one card" {
  tab = open_plan(small_plan())
  tab.click("Edit Ledger")
  pick(tab, "Inseparable from", "Pensions")
  expect tab.is_visible("Saving also moves Payroll and Pensions to “Q2 2027”.")
  tab.click("Save")
  expect board_of(tab) == ["Maps", "", "Payroll, Pensions, Ledger", "", "", "Archive", ""]
  expect tab.count(css("#column-2 .face")) == 1
}

test "an application with no wave joins its new partner's" {
  tab = open_plan(small_plan())
  tab.click("Edit Maps")
  pick(tab, "Inseparable from", "Archive")
  tab.click("Save")
  expect board_of(tab) == ["", "Payroll, Pensions", "Ledger", "", "", "Archive, Maps", ""]
}

test "a partner that's removed gets a card of its own, and stays where it was" {
  tab = open_plan(small_plan())
  tab.click("Edit Payroll")
  tab.click(css(".picker:has(#partners) .chip-remove"))
  tab.type("Wave", "Q3 2027")
  tab.click("Save")
  expect board_of(tab) == ["Maps", "Pensions", "Ledger", "Payroll", "", "Archive", ""]
}

test "removing one partner warns that it's parted from the others too" {
  tab = open_plan(small_plan())
  tab.click("Edit Maps")
  pick(tab, "Inseparable from", "Payroll")
  tab.click("Save")

  // Payroll and Pensions were inseparable before Maps had anything to do with them.
  tab.click("Edit Maps")
  tab.click("Remove: Pensions")
  expect form_warnings(tab) == ["Saving also separates Pensions from Payroll."]
}

test "the warnings name just the other applications that a save moves, or parts from another" {
  set_time_limit(120s)
  var plan = small_plan()
  [payroll, pensions, ledger, archive, maps] = plan.apps.keys() else panic("there are five")
  plan.bind(ledger, [payroll], 0)
  plan.bind(archive, [maps], 4)

  tab = open_plan(plan)
  tab.click("Edit Ledger")
  for name in ["Payroll", "Pensions"] {
    if each(false, true) { tab.click("Remove: {name}") }
  }

  if each(false, true) { pick(tab, "Inseparable from", "Archive") }
  if each(false, true) { tab.type("Wave", "Q1 2028") }
  warnings = form_warnings(tab).join(" ")
  tab.click("Save")

  saved = stored_plan(tab)
  others = [payroll, pensions, archive, maps]
  for id in others {
    is_moved = saved.wave_of(id) != plan.wave_of(id)
    is_parted =
      others.any(other => plan.are_inseparable(id, other) and not saved.are_inseparable(id, other))
    expect warnings.contains(plan.name_of(id)) == (is_moved or is_parted)
  }
}

test "mistakes are explained, and nothing is saved until they're mended" {
  tab = open_plan(small_plan())
  tab.click("Add application")
  tab.type("Name", " ")
  tab.type("New hosting a month", "-5")
  tab.click("Save")
  expect errors(tab)
    == ["Enter a name of up to 60 characters.", "Enter a whole amount from 0 to 100,000,000."]

  tab.type("Name", "ledger ")
  tab.type("New hosting a month", "5")
  tab.click("Save")
  expect errors(tab) == ["That name is already in use."]

  tab.click("Cancel")
  expect tab.is_disabled("Undo")
  tab.click("Add application")
  expect tab.value("Name") == ""
}

test "a name that's pasted with a no-break space after it is still in use" {
  tab = open_plan(small_plan())
  tab.click("Add application")
  tab.type("Name", "Ledger\u{a0}")
  tab.type("New hosting a month", "5")
  tab.click("Save")
  expect errors(tab) == ["That name is already in use."]
}

test "several can be added in a row, and Enter saves" {
  tab = open_plan(small_plan())
  tab.click("Add application")
  tab.type("Name", "Fax")
  tab.type("New hosting a month", "1")
  pick(tab, "Runs on", "Slate")
  tab.click("Save and add another")
  expect tab.value("Name") == "" and tab.is_focused("Name") and chips(tab).is_empty()
  tab.type("Name", "Telex")
  tab.type("New hosting a month", "2")
  tab.press("enter")
  expect board_of(tab)[0] == "Maps, Fax, Telex" and not tab.is_visible(css("dialog"))
}

test "deleting an application takes its traffic too, and can be undone" {
  tab = open_plan(small_plan())
  tab.click("Edit Ledger")
  tab.click("Delete")
  expect total_of(tab) == "$157,400"
  expect tab.texts(css(".face:has(.name + .name) .name")) == ["Payroll", "Pensions"]
  tab.click("Undo")
  expect total_of(tab) == "$166,250"
}

test "a form is closed if another tab changes the plan under it" {
  first = open_plan(small_plan())
  first.click("Edit Ledger")
  second = open_tab("/")
  second.click("Edit Ledger")
  second.click("Delete")
  wait(1s)
  expect not first.is_visible(css("dialog"))
  expect first.is_visible("The plan was changed in another tab, so the form was closed.")
}

test "a half-entered application waits while its server is added in another tab" {
  first = open_plan(small_plan())
  first.click("Add application")
  first.type("Name", "Fax")
  first.type("New hosting a month", "1")

  second = open_tab("/")
  second.click("Add server")
  second.type("Name", "Oak")
  second.type("Cost a month", "10")
  second.type(field("renews_on"), "2027-10-01")
  second.click("Save")
  wait(1s)

  pick(first, "Runs on", "Oak")
  first.click("Save")
  expect board_of(first)[0] == "Maps, Fax"
  expect first.texts(css("#column-0 .server-tag")) == ["Slate", "Oak"]
}

test "a form that's open while Apply all finishes doesn't move its application back"
    with Clock = clock_on_the_eve() {
  tab = open_plan(small_plan())
  tab.click("Apply all")
  tab.click("Edit Archive")
  wait(5s)
  expect total_of(tab) == "$76,350" and tab.value("Wave") == "2"
  tab.type("Name", "Records")
  tab.click("Save")
  expect total_of(tab) == "$76,350"
}

test "a server's name counts if it's typed in full, even if it isn't picked from the list" {
  tab = open_plan(small_plan())
  tab.click("Edit Ledger")
  tab.type("Runs on", "slate")
  tab.click("Save")
  expect tab.texts(css("#column-2 .server-tag")) == ["Granite", "Slate"]
}

test "part of a name that's left in either picker stops the form, until it's mended" {
  tab = open_plan(small_plan())
  (label, part, name) = each(("Runs on", "Slat", "Slate"), ("Inseparable from", "Arch", "Archive"))
  tab.click("Edit Ledger")
  tab.type(label, part)
  tab.click("Save")
  expect errors(tab) == ["“{part}” hasn't been added. Pick from the list, or clear it."]
  expect tab.is_focused(label) and tab.value(label) == part and tab.is_disabled("Undo")

  tab.type(label, name)
  click_slowly(tab, "Save")
  expect not tab.is_visible(css("dialog"))
  tab.click("Edit Ledger")
  expect chips(tab) == ["Granite ×", "{name} ×"]
}

test "a partner that's typed in full is warned of at once, and one click on Save marks it" {
  tab = open_plan(small_plan())
  tab.click("Edit Ledger")
  tab.type("Inseparable from", "Archive")
  expect tab.is_visible("Saving also moves Archive to “Q2 2027”.")
  click_slowly(tab, "Save")
  expect board_of(tab) == ["Maps", "Payroll, Pensions", "Ledger, Archive", "", "", "", ""]
  expect tab.count(css("#column-2 .face")) == 1
}

test "an application with no wave follows the partner that's typed, until it's given a wave" {
  tab = open_plan(small_plan())
  tab.click("Edit Maps")
  tab.type("Inseparable from", "Ledger")
  expect tab.value("Wave") == "1"
  tab.type("Inseparable from", "Archive")
  expect tab.value("Wave") == "4" and not tab.is_visible(css("dialog .alert"))
  tab.type("Wave", "Not scheduled")
  expect tab.is_visible("Saving also moves Archive to “Not scheduled”.")
  tab.click("Save")
  expect board_of(tab) == ["Archive, Maps", "Payroll, Pensions", "Ledger", "", "", "", ""]
}

test "text that was used to pick a name is gone, and doesn't bring that name back" {
  tab = open_plan(small_plan())
  tab.click("Edit Ledger")
  tab.type("Inseparable from", each("Arch", "Archive"))
  tab.press("enter")
  tab.click("Remove: Archive")
  tab.click("Save")
  expect not tab.is_visible(css("dialog"))
  expect board_of(tab) == ["Maps", "Payroll, Pensions", "Ledger", "", "", "Archive", ""]
}

test "an application can be given a quarter that it's ready from, and lose it again" {
  tab = open_plan(small_plan())
  tab.click("Edit Ledger")
  tab.type("Ready to move", "From Q1 2029")
  tab.click("Save")
  expect tab.texts(css(".early")) == ["Not ready until Q1 2029"]
  tab.click("Edit Ledger")
  tab.type("Ready to move", "At any time")
  tab.click("Save")
  expect tab.count(css(".early")) == 0
}

test "an application's fallback is saved and listed, and follows the usual one if it's blank" {
  tab = open_plan(small_plan())
  tab.click(role(:tab, "Applications"))
  tab.click("Edit Archive")
  tab.type(field("fallback"), each("13", "-1"))
  tab.click("Save")
  expect errors(tab) == ["Enter from 0 to 12 months."]

  // It moves in January 2028, so it now leaves just after Granite's renewal in August.
  tab.type(field("fallback"), "8")
  tab.click("Save")
  expect rows_of(tab)[0].contains("| Q1 2028 | 8 |") and total_of(tab) == "$226,250"

  tab.click("Edit Archive")
  expect tab.value(field("fallback")) == "8"
  tab.type(field("fallback"), "")
  tab.click("Save")
  expect rows_of(tab)[0].contains("| Q1 2028 | 0 (usual) |") and total_of(tab) == "$166,250"
}

test "the cost of a move is saved and listed, has an amount's limits, and is none if it's blank" {
  tab = open_plan(small_plan())
  tab.click(role(:tab, "Applications"))
  tab.click("Edit Archive")
  tab.type(field("move_cost"), each("-1", "100,000,001"))
  tab.click("Save")
  expect errors(tab) == ["Enter a whole amount from 0 to 100,000,000."]

  tab.type(field("move_cost"), "3,000")
  tab.click("Save")
  expect rows_of(tab)[0].ends_with("| $50 | $3,000 | $4,200") and total_of(tab) == "$169,250"
  expect tab.texts(css(":is(#moves, #overlap) dt + dd")) == ["$3,000", "$78,500"]

  tab.click("Edit Archive")
  tab.type(field("move_cost"), "")
  tab.click("Save")
  expect rows_of(tab)[0].ends_with("| $50 | $0 | $1,200") and total_of(tab) == "$166,250"
}
