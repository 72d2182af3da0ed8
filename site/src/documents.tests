import test_tabs { css, open_tab, wait }
import ./helpers { board_of, downloaded, figure, move_card, open_file, open_plan, total_of }
import ./sample_plans { granite_plan, small_plan }

with test_tabs

test "a downloaded plan opens in another browser just as it was" {
  tab = open_plan(small_plan())
  tab.click("Download")
  elsewhere = open_tab("/", browser: "laptop")
  open_file(elsewhere, downloaded(tab))
  expect board_of(elsewhere) == board_of(tab) and total_of(elsewhere) == "$166,250"
}

test "a file that isn't a sound plan is refused, and changes nothing" {
  tab = open_plan(small_plan())
  for contents in [
    "not a plan",
    json.encode(small_plan()).replace(`"cost":5000`, `"cost":-1`)[..],
    json.encode(small_plan()).replace(`"next_id":10`, `"next_id":9223372036854775807`)[..],
  ] {
    open_file(tab, contents.bytes)
    expect tab.is_visible("That file isn't a plan from this page, or it's damaged.")
    wait(10s)
  }

  expect total_of(tab) == "$166,250"
}

test "a file's unknown key is ignored, and isn't in the next download" {
  sound = json.encode(granite_plan(ledger: "Q2 2027", payroll: "Q2 2028"))
  tab = open_tab("/")
  open_file(tab, `{"notes":"Ask the vendor",` + sound[1..])
  expect total_of(tab) == "$336,000"
  tab.click("Download")
  expect downloaded(tab) == sound.bytes
}

test "a misspelled key is ignored too, along with all that it holds" {
  sound = json.encode(granite_plan(ledger: "Q2 2027", payroll: "Q2 2028"))
  tab = open_tab("/")
  open_file(tab, sound.replace(`"servers"`, `"Servers"`))
  expect total_of(tab) == "$84,000" and figure(tab, "servers-off") == "0 of 0"
}

test "replacing someone's work asks first, and can still be undone" {
  tab = open_plan(small_plan())
  tab.click("New plan")
  tab.click("Cancel")
  expect total_of(tab) == "$166,250"
  tab.click("New plan")
  tab.click("Replace the plan")
  expect total_of(tab) == "$0"
  tab.click("Undo")
  expect total_of(tab) == "$166,250"
}

test "the untouched example and an empty plan are replaced without a question" {
  tab = open_tab("/")
  tab.click("New plan")
  expect total_of(tab) == "$0"
  tab.click("More")
  tab.click("Load the example")
  expect tab.is_visible("Example: Department of Land and Water")
}

test "with every card unscheduled, the plan costs the same as staying put" {
  tab = open_plan(small_plan())
  tab.click("More")
  tab.click("Unschedule every card")
  expect tab.texts(css("#total dd")) == ["$216,000", "The same as staying put"]
}

test "inseparable applications still move together after every card is unscheduled" {
  tab = open_plan(small_plan())
  tab.click("More")
  tab.click("Unschedule every card")
  tab.reload()
  move_card(tab, "Payroll + Pensions", 2)
  expect board_of(tab) == ["Ledger, Archive, Maps", "", "Payroll, Pensions", "", "", "", ""]
}
