import test_tabs { css, open_tab, role, wait }
import ./helpers { board_of, carry, move_card, open_plan, pick, total_of }
import ./sample_plans { small_plan }

with test_tabs

test "leaving the board with a card in the air puts it back" {
  tab = open_plan(small_plan())
  carry(tab, "Archive", -2)
  tab.click(role(:tab, "Servers"))
  expect total_of(tab) == "$166,250"
  tab.click(role(:tab, "Board"))
  expect board_of(tab)[5] == "Archive" and tab.count(css(".drop-price")) == 0
}

test "a card that another tab deletes is no longer carried" {
  first = open_plan(small_plan())
  second = open_tab("/")
  carry(first, "Archive", -2)
  second.click("Edit Archive")
  second.click("Delete")
  wait(1s)
  expect total_of(first) == "$105,050" and first.count(css(".drop-price")) == 0
}

test "a card that another tab makes inseparable takes its new partner along" {
  first = open_plan(small_plan())
  second = open_tab("/")
  carry(first, "Ledger", 1)
  second.click("Edit Archive")
  pick(second, "Inseparable from", "Ledger")
  second.click("Save")
  wait(1s)
  first.press("space")
  expect board_of(first).count(column => column == "Ledger, Archive") == 1
}

test "a card can be moved by clicking its handle and then another card, which opens no form" {
  tab = open_plan(small_plan())
  tab.click("Move Archive")
  tab.click("Edit Ledger")
  expect tab.count(css("#column-2 .name")) == 2 and not tab.is_visible(css("dialog"))
}

test "Undo's key does nothing under a card that's being carried" {
  tab = open_plan(small_plan())
  move_card(tab, "Archive", -2)
  carry(tab, "Maps", 1)
  tab.press("ctrl+z")
  tab.press("escape")
  expect total_of(tab) == "$106,550"
}

test "a card that's dropped where it was isn't a step to undo" {
  tab = open_plan(small_plan())
  card = each("Ledger", "Payroll + Pensions")
  carry(tab, card, 1)
  tab.press("left")
  tab.press("space")
  expect tab.is_disabled("Undo")
}
