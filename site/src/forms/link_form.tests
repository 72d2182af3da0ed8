import test_tabs { BrowserTab, css }
import ../helpers { errors, field, figure, open_plan }
import ../rules/fixtures { blank }
import ../sample_plans { small_plan }

with test_tabs

fn add_traffic(tab: BrowserTab, from: Str, to: Str) {
  tab.type("Between", from)
  tab.type("And", to)
  tab.type(field("volume"), "3000")
  tab.click("Save")
}

test "new traffic is charged for the months between its two moves" {
  tab = open_plan(small_plan())
  tab.click("Add traffic")
  add_traffic(tab, "Archive", "Ledger")
  expect figure(tab, "traffic") == "$4,950"
}

test "traffic between inseparable applications costs nothing" {
  tab = open_plan(small_plan())
  tab.click("Add traffic")
  add_traffic(tab, "Payroll", "Pensions")
  expect figure(tab, "traffic") == "$2,250" and tab.is_enabled("Undo")
}

test "traffic needs two different ends, and isn't entered twice for one pair" {
  tab = open_plan(small_plan())
  tab.click("Add traffic")
  tab.click("Save")
  expect errors(tab).size == 3
  add_traffic(tab, "Ledger", "Ledger")
  expect errors(tab) == ["Choose two different applications."]
  add_traffic(tab, "Ledger", "Payroll")
  expect errors(tab) == ["These two already have an entry. Edit that one."]
}

test "there's no traffic to add without two applications" {
  expect open_plan(blank()).is_disabled("Add traffic")
}
