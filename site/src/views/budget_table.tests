import test_tabs { role }
import ../helpers { csv_of, downloaded, open_plan, rows_of }
import ../rules/estate { Settings }
import ../rules/fixtures { add_server }
import ../sample_plans { small_plan }

with test_tabs

test "the budget has each quarter's costs, a running saving and a total" {
  tab = open_plan(small_plan())
  tab.click(role(:tab, "Budget"))
  rows = rows_of(tab)
  expect rows.size == 13
  expect rows[0] == "Q1 2027 | $18,000 | $2,100 | $600 | $0 | $20,700 | $18,000 | -$2,700 | "
  expect rows[6] == "Q3 2028 | $8,000 | $2,850 | $150 | $0 | $11,000 | $18,000 | -$10,250 | Granite"
  expect rows[12] == "Total | $131,000 | $33,000 | $2,250 | $0 | $166,250 | $216,000 | $49,750 | "
}

test "the longest budget is shown whole" {
  var plan = small_plan()
  plan.change_settings(Settings { ..plan.settings, years: 10 })
  tab = open_plan(plan)
  tab.click(role(:tab, "Budget"))
  expect rows_of(tab).size == 41
}

test "the download has the same figures, as plain numbers" {
  tab = open_plan(small_plan())
  lines = csv_of(tab, "Budget")
  expect lines[0]
    == "Quarter,Old hosting,New hosting,Crossing traffic,Moves,Total,Staying put,Saved so far,Switched off"
  expect lines[7] == `"Q3 2028","8000","2850","150","0","11000","18000","-10250","Granite"`
  expect lines.size == 14
}

test "the download is marked as UTF-8, so that a spreadsheet shows its accents" {
  var plan = small_plan()
  add_server(edit plan, "Québec", 10, [])
  tab = open_plan(plan)
  expect csv_of(tab, "Budget").any(line => line.contains("Québec"))
  expect downloaded(tab).starts_with("\u{feff}Quarter,")
}
