// Files and saved plans that earlier versions of the page wrote, and those that can't be read.
import json
import test_tabs { BrowserTab, TabStorageArea, css, open_tab }
import ./helpers {
  board_of, downloaded, enter, figure, listed_as_pinned, move_card, offers, open_file, open_plan,
  pins_of, reload_with, rows_in, toggle_pin, total_of,
}
import ./sample_plans { granite_plan, small_plan }

with test_tabs

// Opens this as a file, and as the plan that's saved in either of the browser's areas.
fn open_each_way(older: Str) -> BrowserTab {
  tab = open_tab("/")
  if each(true, false) {
    open_file(tab, older.bytes)
  } else {
    reload_with(tab, each(:local, :unsent), older)
  }

  tab
}

// The page wrote this before it had fallback, notice or move costs.
const file_before_fallback = `{"settings":{"title":"Migration plan","currency":"usd","start":24327,`
  + `"wave_count":8,"wave_size":5,"years":3,"gigabyte_price":0.0900},`
  + `"apps":[[0,{"name":"Ledger","hosting":1000}]],"servers":[[1,{"name":"Granite","cost":12000,`
  + `"contract":{"renews_on":"2028-01-15","term":12},"apps":[0]}]],`
  + `"links":[],"order":[0],"waves":[[0,3]],"groups":[],"next_id":2}`

test "an older file or saved plan has no fallback, notice or move costs" {
  tab = open_each_way(file_before_fallback)
  expect total_of(tab) == "$135,000" and figure(tab, "moves") == "$0"
  expect rows_in(tab, "Notices") == ["Granite | 15 Jan 2028 | 14 | 15 Jan 2028"]
}

test "a fallback of 0 is kept in a file, and isn't the same as a blank one" {
  tab = open_tab("/")
  open_file(tab, file_before_fallback.bytes)
  enter(tab, "Edit Ledger", "fallback", "0")
  tab.click("Download")

  again = open_tab("/", browser: "laptop")
  open_file(again, downloaded(tab))
  enter(again, "Settings", "usual_fallback", "3")
  expect total_of(again) == "$135,000"
  enter(again, "Edit Ledger", "fallback", "")
  expect total_of(again) == "$279,000"
}

// The page wrote this before it had pins.
const file_before_pins = `{"settings":{"title":"Migration plan","currency":"usd","start":24327,`
  + `"wave_count":8,"wave_size":5,"years":3,"gigabyte_price":0.0900,"usual_fallback":0},`
  + `"apps":[[0,{"name":"Ledger","hosting":1000,"move_cost":0}],`
  + `[1,{"name":"Payroll","hosting":2000,"move_cost":0}]],`
  + `"servers":[[2,{"name":"Granite","cost":12000,`
  + `"contract":{"renews_on":"2028-01-15","term":12,"notice":0},"apps":[0,1]}]],`
  + `"links":[],"order":[0,1],"waves":[[0,0],[1,3]],"groups":[],"next_id":3}`

test "an older file or saved plan has no pins, and one that's added is downloaded and undone" {
  tab = open_each_way(file_before_pins)
  expect pins_of(tab).is_empty() and listed_as_pinned(tab).is_empty()
  tab.click("More")
  expect tab.is_visible("Unschedule every card")
  tab.press("escape")

  toggle_pin(tab, "Ledger")
  expect tab.texts(css("#column-1 .pinned")) == ["Pinned"] and listed_as_pinned(tab) == ["Ledger"]
  expect offers(tab).is_empty()
  tab.click("Download")
  elsewhere = open_tab("/", browser: "laptop")
  open_file(elsewhere, downloaded(tab))
  expect listed_as_pinned(elsewhere) == ["Ledger"] and total_of(elsewhere) == "$198,000"

  tab.click("Undo")
  expect pins_of(tab).is_empty() and offers(tab) == ["Move Ledger to Q1 2028", "−$9,000"]
}

test "a plan that an earlier version saved is still someone's work, and can be carried on with" {
  tab = open_tab("/")
  reload_with(tab, :local, json.encode(small_plan()))
  tab.click("New plan")
  tab.click("Cancel")
  expect total_of(tab) == "$166,250"

  second = open_tab("/")
  move_card(tab, "Archive", -2)
  tab.reload()
  expect total_of(tab) == "$106,550" and total_of(second) == "$106,550"
}

test "what an earlier version saved is passed over once this one has saved a plan" {
  tab = open_plan(granite_plan(ledger: "Q2 2027", payroll: "Q2 2028"))
  older = json.encode(granite_plan(ledger: "Q2 2027", payroll: "Q1 2028"))
  reload_with(tab, :local, each(older, Text("x")))
  expect total_of(tab) == "$336,000" and tab.count(css(".alert")) == 0
}

// Payroll is on Granite twice, or Payroll's traffic with Ledger has a second entry, either way
// round, or Ledger has traffic with itself. The last three take the place of the traffic of Maps.
fn plans_with_repeats() -> List<Text> {
  sound = json.encode(small_plan())
  maps_traffic = `"from":4,"to":2`
  [
    sound.replace(`"apps":[0,1,2,3]`, `"apps":[0,1,2,3,0]`),
    sound.replace(maps_traffic, `"from":0,"to":2`),
    sound.replace(maps_traffic, `"from":2,"to":0`),
    sound.replace(maps_traffic, `"from":2,"to":2`),
  ]
}

test "a file that counts an application or some traffic twice is refused" {
  tab = open_tab("/")
  open_file(tab, plans_with_repeats()[each(0..4)].bytes)
  expect tab.is_visible("That file isn't a plan from this page, or it's damaged.")
  expect tab.is_visible("Example: Department of Land and Water")
}

test "a plan that an earlier version saved with repeats is kept without them, and says so" {
  notice = "The plan that was saved in this browser listed some applications or traffic twice. "
    + "Only the first of each was kept, so check the Traffic tab."
  tab = open_tab("/")
  reload_with(tab, :local, json.encode(small_plan()))
  expect not tab.is_visible(notice)

  which = each(0..4)
  reload_with(tab, :local, plans_with_repeats()[which])
  expect tab.is_visible(notice)

  // Without the traffic of Maps, these are $1,650 less than in the sound plan.
  expect (total_of(tab), figure(tab, "overlap"))
    == if which == 0 { ("$166,250", "$78,500") } else { ("$164,600", "$76,850") }

  move_card(tab, "Archive", -2)
  tab.reload()
  expect board_of(tab) == ["Maps", "Payroll, Pensions", "Ledger", "Archive", "", "", ""]
  expect not tab.is_visible(notice)
}

test "a saved plan that can't be read is reported" {
  tab = open_tab("/")
  reload_with(tab, each(:local, :unsent), "\{")
  expect tab.is_visible(
    "The plan that was saved in this browser couldn't be read, so this is the example."
  )
}

test "a saved plan that can't be read in full can be downloaded before it's replaced" {
  tab = open_tab("/")
  cut_short = Text(json.encode(small_plan()).first_bytes(300))
  (area, text) = each(
    (TabStorageArea.unsent, cut_short),
    (TabStorageArea.local, cut_short),
    (TabStorageArea.local, plans_with_repeats()[1]),
  )

  reload_with(tab, area, text)
  tab.click("Download what was saved")
  expect tab.downloads()[0].text() == text
}
