import json
import test_tabs { BrowserTab, css, open_blank_tab, open_tab, wait }
import ../helpers { board_of, carry, clock_at, fates, move_card, open_plan, reload_with, total_of }
import ../rules/estate { Settings }
import ../sample_plans { granite_plan, small_plan }

with test_tabs

const at_first: List<Text> = ["Maps", "Payroll, Pensions", "Ledger", "", "", "Archive", ""]

test "a first visit shows the example, from the next quarter on" {
  tab = open_tab("/")
  expect tab.texts(css(".column h3"))
    == ["Not scheduled", "Q2 2027", "Q3 2027", "Q4 2027", "Q1 2028", "Q2 2028", "Q3 2028"]
  expect tab.count(css(".column .name")) == 18
}

test "a card names its servers and adds up the new hosting of its applications" {
  tab = open_plan(small_plan())
  expect board_of(tab) == at_first
  expect tab.texts(css("#column-1 .server-tag")) == ["Granite"]
  expect tab.texts(css("#column-1 .price")) == ["$700/mo"]
  expect tab.texts(css("#column-1 .load")) == ["2 of 5"]
}

test "inseparable applications are dragged as one card, and stay there after a reload" {
  tab = open_plan(small_plan())
  tab.drag("Edit Pensions", css("#column-3 ul"))
  tab.reload()
  expect board_of(tab) == ["Maps", "", "Ledger", "Payroll, Pensions", "", "Archive", ""]
}

test "a card lands where it's dropped among the others, and can be taken off the schedule" {
  tab = open_plan(small_plan())
  move_card(tab, "Archive", -3)
  expect board_of(tab)[2] == "Archive, Ledger"
  move_card(tab, "Ledger", -2)
  expect board_of(tab) == ["Maps, Ledger", "Payroll, Pensions", "Archive", "", "", "", ""]
}

test "Escape puts a lifted card back" {
  tab = open_plan(small_plan())
  carry(tab, "Ledger", 2)
  tab.press("escape")
  expect board_of(tab) == at_first
}

test "a card that's too early and a wave that's too full are allowed, but marked" {
  var plan = small_plan()
  plan.change_settings(Settings { ..plan.settings, wave_size: 2 })
  tab = open_plan(plan)
  expect tab.count(css(".early, .overfull")) == 0
  move_card(tab, "Maps", 1)
  expect tab.texts(css(".early")) == ["Not ready until Q3 2027"]
  expect tab.texts(css(".overfull")) == ["3 of 2"]
  move_card(tab, "Maps", 2)
  expect tab.count(css(".early, .overfull")) == 0
}

test "a lifted card puts a price on every column, and the total follows it until it's put back" {
  tab = open_plan(small_plan())
  carry(tab, "Archive", -2)

  // Leaving by Q3 saves a year of Granite, and each quarter sooner adds $150 of new hosting.
  expect tab.texts(css(".drop-price"))
    == ["+$83,800", "−$59,400", "−$59,550", "−$59,700", "+$150", "No change", "−$150"]
  expect total_of(tab) == "$106,550"

  tab.press("escape")
  expect total_of(tab) == "$166,250" and tab.count(css(".drop-price")) == 0
}

test "each wave has its quarter's bill, and the servers that go off in it" {
  tab = open_plan(small_plan())
  move_card(tab, "Archive", -2)
  expect tab.texts(css(".caption b"))
    == ["$20,700", "$20,850", "$11,000", "$6,000", "$6,000", "$6,000"]
  expect tab.texts(css(".ending")) == ["Granite goes off"]
  expect tab.attribute(css("#column-3 .ending"), "data-tip")
    == "Granite is switched off on 15 Aug 2027."
}

test "pointing at a card lights up those that share its server or its traffic" {
  tab = open_plan(small_plan())
  tab.hover("Edit Pensions")
  expect tab.texts(css(".related .name")) == ["Ledger", "Archive"]
  expect tab.texts(css(".traffic-badge")) == ["$200/mo if apart"]
  tab.hover("Edit Maps")
  expect tab.texts(css(".related .name")) == ["Ledger"]
  expect tab.texts(css(".traffic-badge")) == ["$50/mo if apart"]
  tab.hover(css("h1"))
  expect tab.count(css(".related")) == 0
}

fn begun_quarters(tab: BrowserTab) -> List<Text> { tab.texts(css("header:has(.begun) h3")) }

test "a quarter that has begun is marked, and a card can still be moved into and out of it by hand" {
  tab = open_plan(granite_plan(ledger: "Q3 2027", renews_on: "2027-01-15", first_wave: "Q1 2027"))
  expect begun_quarters(tab) == ["Q1 2027"] and tab.texts(css(".begun")) == ["Begun"]
  move_card(tab, "Ledger", -2)
  expect total_of(tab) == "$36,000"
  move_card(tab, "Ledger", 2)
  expect total_of(tab) == "$174,000"
}

test "a quarter is marked from its first day on" with Clock = clock_at("2027-03-31T23:59:00Z") {
  tab = open_plan(granite_plan(ledger: "Q3 2027", renews_on: "2027-04-15", first_wave: "Q1 2027"))
  expect begun_quarters(tab) == ["Q1 2027"]
  wait(2m)
  expect begun_quarters(tab) == ["Q1 2027", "Q2 2027"]
  tab.reload()
  expect begun_quarters(tab) == ["Q1 2027", "Q2 2027"]
}

test "a quarter begins by the device's own date" with Clock = clock_at("2027-03-31T16:00:00Z") {
  (zone, begun) = each(("Asia/Tokyo", 2), ("Europe/London", 1))
  tab = open_blank_tab()
  tab.set_time_zone(zone)
  tab.visit("/")
  plan = granite_plan(ledger: "Q3 2027", renews_on: "2027-04-15", first_wave: "Q1 2027")
  reload_with(tab, :unsent, json.encode(plan))
  expect begun_quarters(tab).size == begun
}

test "the figures, stragglers, switch-offs and prices are the same on any day"
    with Clock =
      clock_at(each("2026-12-31T09:00:00Z", "2027-09-01T09:00:00Z", "2031-01-01T09:00:00Z")) {
  tab = open_plan(small_plan())
  expect total_of(tab) == "$166,250" and tab.texts(css("#stragglers .amount")) == ["$60,000"]
  expect fates(tab) == ["15 Aug 2028", "Never emptied"]
  carry(tab, "Archive", -2)
  expect tab.texts(css(".drop-price"))
    == ["+$83,800", "−$59,400", "−$59,550", "−$59,700", "+$150", "No change", "−$150"]
}
