import test_tabs { BrowserTab, css, role, wait }
import ../helpers { open_plan }
import ../rules/estate { App }
import ../sample_plans { small_plan }

with test_tabs

// The amount at this height on the chart's scale of $8,000, to the nearest $50.
fn value_at(tab: BrowserTab, y: F64) -> F64 {
  plot = tab.bounding_box(css(".plot"))
  ((plot.y + plot.height - y) / plot.height * 160.0).round() * 50.0
}

// The amount that the top of one part of a month's bar reaches.
fn drawn(tab: BrowserTab, month: Int, part: Str) -> F64 {
  value_at(tab, tab.bounding_boxes(css(".month {part}"))[month].y)
}

test "each month's bar stacks its monthly costs against the scale" {
  tab = open_plan(small_plan())
  expect tab.texts(css(".grid-line")) == ["$0", "$2K", "$4K", "$6K", "$8K"]
  expect tab.count(css(".month")) == 36
  expect [".new", ".old", ".traffic"].map(part => drawn(tab, 0, part)) == [700.0, 6700.0, 6900.0]
  expect [".new", ".old", ".traffic"].map(part => drawn(tab, 19, part)) == [950.0, 1950.0, 2000.0]

  dash = tab.bounding_boxes(css(".staying"))[19]
  expect value_at(tab, dash.y + dash.height) == 6000.0
}

test "the chart gives its figures in words too" {
  tab = open_plan(small_plan())
  expect tab.texts(css(".notes dd")) == ["$7,000", "$2,000"]
  expect tab.attribute(css(".month:last-child"), "data-tip")
    == "Dec 2029: $2,000 ($1,000 old, $950 new, $50 traffic, $0 moves)"
}

test "each month's figures can be read with the keyboard" {
  tab = open_plan(small_plan())
  tab.focus(css(".month[tabindex='0']"))
  tab.press("right")
  wait(1s)
  expect tab.texts(role(:tooltip))
    == ["Feb 2027: $6,900 ($6,000 old, $700 new, $200 traffic, $0 moves)"]
  tab.press("end")
  wait(1s)
  expect tab.texts(role(:tooltip))
    == ["Dec 2029: $2,000 ($1,000 old, $950 new, $50 traffic, $0 moves)"]
}

test "a move's cost goes on top of the traffic, in its wave's first month alone" {
  var plan = small_plan()
  payroll = plan.apps.keys()[0]
  plan.update_app(payroll, App { ..plan.apps[payroll], move_cost: 1000 })
  tab = open_plan(plan)
  expect [0, 1].map(month => drawn(tab, month, ".moves")) == [7900.0, 6900.0]
  expect tab.attribute(css("#month-0"), "data-tip")
    == "Jan 2027: $7,900 ($6,000 old, $700 new, $200 traffic, $1,000 moves)"
  expect tab.texts(css(".panel:has(.chart) .legend li"))
    == ["Old hosting", "New hosting", "Crossing traffic", "Moves", "Staying put"]
}
