import test_tabs { TabStorageArea, css, open_tab, wait }
import ./helpers {
  board_of, downloaded, figure, move_card, open_file, open_plan, reload_with, total_of,
}
import ./sample_plans { small_plan }

with test_tabs

test "a downloaded plan opens in another browser just as it was" {
  tab = open_plan(small_plan())
  tab.click("Download")
  elsewhere = open_tab("/", browser: "laptop")
  open_file(elsewhere, downloaded(tab))
  expect board_of(elsewhere) == board_of(tab) and total_of(elsewhere) == "$166,250"
}

test "a file that isn't a sound plan is refused, and changes nothing" {
  tab = open_plan(small_plan())
  for contents in [
    "not a plan",
    json.encode(small_plan()).replace(`"cost":5000`, `"cost":-1`)[..],
    json.encode(small_plan()).replace(`"next_id":10`, `"next_id":9223372036854775807`)[..],
  ] {
    open_file(tab, contents.bytes)
    expect tab.is_visible("That file isn't a plan from this page, or it's damaged.")
    wait(10s)
  }

  expect total_of(tab) == "$166,250"
}

// Payroll is on Granite twice, or Payroll's traffic with Ledger has a second entry, either way
// round, or Ledger has traffic with itself. The last three take the place of the traffic of Maps.
fn plans_with_repeats() -> List<Text> {
  sound = json.encode(small_plan())
  maps_traffic = `"from":4,"to":2`
  [
    sound.replace(`"apps":[0,1,2,3]`, `"apps":[0,1,2,3,0]`),
    sound.replace(maps_traffic, `"from":0,"to":2`),
    sound.replace(maps_traffic, `"from":2,"to":0`),
    sound.replace(maps_traffic, `"from":2,"to":2`),
  ]
}

test "a file that counts an application or some traffic twice is refused" {
  tab = open_tab("/")
  open_file(tab, plans_with_repeats()[each(0..4)].bytes)
  expect tab.is_visible("That file isn't a plan from this page, or it's damaged.")
  expect tab.is_visible("Example: Department of Land and Water")
}

test "a plan that an earlier version saved with repeats is kept without them, and says so" {
  notice = "The plan that was saved in this browser listed some applications or traffic twice. "
    + "Only the first of each was kept, so check the Traffic tab."
  tab = open_tab("/")
  reload_with(tab, :local, json.encode(small_plan()))
  expect not tab.is_visible(notice)

  which = each(0..4)
  reload_with(tab, :local, plans_with_repeats()[which])
  expect tab.is_visible(notice)

  // Without the traffic of Maps, these are $1,650 less than in the sound plan.
  expect (total_of(tab), figure(tab, "overlap"))
    == if which == 0 { ("$166,250", "$78,500") } else { ("$164,600", "$76,850") }

  move_card(tab, "Archive", -2)
  tab.reload()
  expect board_of(tab) == ["Maps", "Payroll, Pensions", "Ledger", "Archive", "", "", ""]
  expect not tab.is_visible(notice)
}

test "a plan that an earlier version saved is still someone's work, and can be carried on with" {
  tab = open_tab("/")
  reload_with(tab, :local, json.encode(small_plan()))
  tab.click("New plan")
  tab.click("Cancel")
  expect total_of(tab) == "$166,250"

  second = open_tab("/")
  move_card(tab, "Archive", -2)
  tab.reload()
  expect total_of(tab) == "$106,550" and total_of(second) == "$106,550"
}

test "replacing someone's work asks first, and can still be undone" {
  tab = open_plan(small_plan())
  tab.click("New plan")
  tab.click("Cancel")
  expect total_of(tab) == "$166,250"
  tab.click("New plan")
  tab.click("Replace the plan")
  expect total_of(tab) == "$0"
  tab.click("Undo")
  expect total_of(tab) == "$166,250"
}

test "the untouched example and an empty plan are replaced without a question" {
  tab = open_tab("/")
  tab.click("New plan")
  expect total_of(tab) == "$0"
  tab.click("More")
  tab.click("Load the example")
  expect tab.is_visible("Example: Department of Land and Water")
}

test "with every card unscheduled, the plan costs the same as staying put" {
  tab = open_plan(small_plan())
  tab.click("More")
  tab.click("Unschedule every card")
  expect tab.texts(css("#total dd")) == ["$216,000", "The same as staying put"]
}

test "inseparable applications still move together after every card is unscheduled" {
  tab = open_plan(small_plan())
  tab.click("More")
  tab.click("Unschedule every card")
  tab.reload()
  move_card(tab, "Payroll + Pensions", 2)
  expect board_of(tab) == ["Ledger, Archive, Maps", "", "Payroll, Pensions", "", "", "", ""]
}

test "a saved plan that can't be read is reported" {
  tab = open_tab("/")
  reload_with(tab, each(:local, :unsent), "\{")
  expect tab.is_visible(
    "The plan that was saved in this browser couldn't be read, so this is the example."
  )
}

test "a saved plan that can't be read in full can be downloaded before it's replaced" {
  tab = open_tab("/")
  cut_short = Text(json.encode(small_plan()).first_bytes(300))
  (area, text) = each(
    (TabStorageArea.unsent, cut_short),
    (TabStorageArea.local, cut_short),
    (TabStorageArea.local, plans_with_repeats()[1]),
  )

  reload_with(tab, area, text)
  tab.click("Download what was saved")
  expect tab.downloads()[0].text() == text
}
