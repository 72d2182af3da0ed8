// The steps and questions that the page tests share. Their plans are in sample_plans.tests.
import clock { FakeClock }
import json
import test_tabs { BrowserTab, TabStorageArea, css, open_blank_tab, role, wait }
import time
import ./rules/plan { Plan }

// The clock, the saved plan and files.

// A clock for a page test that doesn't start on 1 March 2027.
pub fn clock_at(moment: Str) -> FakeClock {
  FakeClock { ms: (time.parse(moment) else panic("that's a moment")).ms() }
}

// No quarter of the sample plans has begun, so a suggestion may move any card.
pub fn clock_on_the_eve() -> FakeClock { clock_at("2026-12-31T09:00:00Z") }

pub fn open_plan(plan: Plan) -> BrowserTab {
  tab = open_blank_tab()
  tab.visit("/")
  reload_with(tab, :unsent, json.encode(plan))
  tab
}

// Opens the page again with this as its saved plan. Earlier versions saved theirs in :local.
pub fn reload_with(tab: BrowserTab, area: TabStorageArea, saved: Str) {
  tab.store(area, "plan", saved)
  tab.reload()
}

pub fn stored_plan(tab: BrowserTab) -> Plan {
  json.try_decode<Plan>(tab.stored(:unsent, "plan") else "") else panic("no plan was saved")
}

pub fn open_file(tab: BrowserTab, contents: [u8]) {
  tab.add_file("plan.json", "application/json", contents)
  tab.type(css("input[type=file]"), "plan.json")
  wait(1s)
}

// The first file that the tab downloaded.
pub fn downloaded(tab: BrowserTab) -> List<u8> { tab.downloads()[0].body }

// The board, and what's around it.

// The applications in each column, from "Not scheduled" on.
pub fn board_of(tab: BrowserTab) -> List<Text> {
  List.filled_by(tab.count(css(".column")), i => tab.texts(css("#column-{i} .name")).join(", "))
}

// The heading of the column that an application is in.
pub fn column_of(tab: BrowserTab, name: Str) -> Text {
  tab.texts(css(".column:has([aria-label='Edit {name}']) h3"))[0]
}

// What the board says of pins, from "Not scheduled" on.
pub fn pins_of(tab: BrowserTab) -> List<Text> { tab.texts(css(".column .pinned")) }

// Lifts a card with the keyboard, and carries it this many columns to the right without dropping
// it.
pub fn carry(tab: BrowserTab, card: Str, columns: Int) {
  tab.press_in("Move {card}", "space")
  for _ in 0..columns.abs() {
    tab.press(if columns > 0 { "right" } else { "left" })
  }
}

pub fn move_card(tab: BrowserTab, card: Str, columns: Int) {
  carry(tab, card, columns)
  tab.press("space")
}

// One of the figures at the top of the page.
pub fn figure(tab: BrowserTab, id: Str) -> Text { tab.texts(css("#{id} dd"))[0] }

pub fn total_of(tab: BrowserTab) -> Text { figure(tab, "total") }

// The day that the timeline gives for each server's switch-off, or "Never emptied".
pub fn fates(tab: BrowserTab) -> List<Text> { tab.texts(css(".fate")) }

// Each server's stragglers, and then their cost.
pub fn stragglers_of(tab: BrowserTab) -> List<Text> {
  tab.texts(css("#stragglers li > :is(p, .amount)"))
}

// Each suggestion's headline, and then its saving.
pub fn offers(tab: BrowserTab) -> List<Text> { tab.texts(css("#suggestions li > :is(p, .amount)")) }

// The forms.

// A form's field, for one whose label has a hint in it too.
pub fn field(name: Str) -> Text { css("[name={name}]") }

// Opens a form, changes one field, and saves it.
pub fn enter(tab: BrowserTab, form: Str, name: Str, text: Str) {
  tab.click(form)
  tab.type(field(name), text)
  tab.click("Save")
}

pub fn toggle_pin(tab: BrowserTab, name: Str) {
  tab.click("Edit {name}")
  tab.click("Pinned")
  tab.click("Save")
}

// Chooses something in a field that takes several.
pub fn pick(tab: BrowserTab, field: Str, name: Str) {
  tab.type(field, name)
  tab.click(role(:option, name))
  tab.press("tab")
}

// Presses and lets go in one place, as a hand does, so it misses a button that moves meanwhile.
pub fn click_slowly(tab: BrowserTab, target: Str) {
  box = tab.bounding_box(target)
  tab.point_at(target, box.width / 2.0, box.height / 2.0)
  tab.pointer_down()
  wait(200ms)
  tab.pointer_up()
}

// What's been picked in all of the open form's pickers.
pub fn chips(tab: BrowserTab) -> List<Text> { tab.texts(css(".chip")) }

// An error stops a Save, and a warning doesn't.
pub fn errors(tab: BrowserTab) -> List<Text> { tab.texts(css(".field-error")) }

pub fn form_warnings(tab: BrowserTab) -> List<Text> { tab.texts(css("dialog .alert")) }

// The tables.

// A table's rows, each with a bar between its cells.
pub fn rows_of(tab: BrowserTab) -> List<Text> {
  List.filled_by(
    tab.count(css("tbody tr")),
    i => tab.texts(css("tbody tr:nth-of-type({i + 1}) > *")).join(" | "),
  )
}

// The rows of another section's table, having gone back to the board.
pub fn rows_in(tab: BrowserTab, section: Str) -> List<Text> {
  tab.click(role(:tab, section))
  rows = rows_of(tab)
  tab.click(role(:tab, "Board"))
  rows
}

// The applications that the Applications tab gives as pinned.
pub fn listed_as_pinned(tab: BrowserTab) -> List<Text> {
  rows_in(tab, "Applications")
    .filter(row => row.contains(" Pinned |"))
    .map(row => Text(row.cut_text(" | ").0))
}

// Downloads a section's table, and gives the file's lines.
pub fn csv_of(tab: BrowserTab, section: Str) -> List<Text> {
  tab.click(role(:tab, section))
  tab.click("Download as CSV")
  tab.downloads()[0].text().lines().map(line => Text(line))
}
