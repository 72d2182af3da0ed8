// The steps and questions that the page tests share. Their plans are in sample_plans.tests.
import clock { FakeClock }
import json
import test_tabs { BrowserTab, css, open_blank_tab, role, wait }
import time
import ./rules/plan { Plan }

// A clock for a page test that doesn't start on 1 March 2027.
pub fn clock_at(moment: Str) -> FakeClock {
  FakeClock { ms: (time.parse(moment) else panic("that's a moment")).ms() }
}

// No quarter of the sample plans has begun, so a suggestion may move any card.
pub fn clock_on_the_eve() -> FakeClock { clock_at("2026-12-31T09:00:00Z") }

pub fn open_plan(plan: Plan) -> BrowserTab {
  tab = open_blank_tab()
  tab.visit("/")
  tab.store(:unsent, "plan", json.encode(plan))
  tab.reload()
  tab
}

pub fn open_file(tab: BrowserTab, contents: [u8]) {
  tab.add_file("plan.json", "application/json", contents)
  tab.type(css("input[type=file]"), "plan.json")
  wait(1s)
}

pub fn stored_plan(tab: BrowserTab) -> Plan {
  json.try_decode<Plan>(tab.stored(:unsent, "plan") else "") else panic("no plan was saved")
}

// The applications in each column, from "Not scheduled" on.
pub fn board_of(tab: BrowserTab) -> List<Text> {
  List.filled_by(tab.count(css(".column")), i => tab.texts(css("#column-{i} .name")).join(", "))
}

// Lifts a card with the keyboard, and carries it this many columns to the right without dropping
// it.
pub fn carry(tab: BrowserTab, card: Str, columns: Int) {
  tab.press_in("Move {card}", "space")
  for _ in 0..columns.abs() {
    tab.press(if columns > 0 { "right" } else { "left" })
  }
}

pub fn move_card(tab: BrowserTab, card: Str, columns: Int) {
  carry(tab, card, columns)
  tab.press("space")
}

// What the board says of pins, from "Not scheduled" on.
pub fn pins_of(tab: BrowserTab) -> List<Text> { tab.texts(css(".column .pinned")) }

pub fn total_of(tab: BrowserTab) -> Text { tab.texts(css("#total dd"))[0] }

// Each suggestion's headline, and then its saving.
pub fn offers(tab: BrowserTab) -> List<Text> { tab.texts(css("#suggestions li > :is(p, .amount)")) }

// Chooses something in a field that takes several.
pub fn pick(tab: BrowserTab, field: Str, name: Str) {
  tab.type(field, name)
  tab.click(role(:option, name))
  tab.press("tab")
}

// Presses and lets go in one place, as a hand does, so it misses a button that moves meanwhile.
pub fn click_slowly(tab: BrowserTab, target: Str) {
  box = tab.bounding_box(target)
  tab.point_at(target, box.width / 2.0, box.height / 2.0)
  tab.pointer_down()
  wait(200ms)
  tab.pointer_up()
}

// A form's field, for one whose label has a hint in it too.
pub fn field(name: Str) -> Text { css("[name={name}]") }

// A table's rows, each with a bar between its cells.
pub fn rows_of(tab: BrowserTab) -> List<Text> {
  List.filled_by(
    tab.count(css("tbody tr")),
    i => tab.texts(css("tbody tr:nth-of-type({i + 1}) > *")).join(" | "),
  )
}
