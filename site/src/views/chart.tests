import test_tabs { BrowserTab, css }
import ../helpers { open_plan, small_plan }

with test_tabs

// How far up the chart's scale of $8,000 one part of a month's bar reaches, to the nearest $50.
fn drawn(tab: BrowserTab, month: Int, part: Str) -> F64 {
  plot = tab.bounding_box(css(".plot"))
  box = tab.bounding_boxes(css(".month {part}"))[month]
  ((plot.y + plot.height - box.y) / plot.height * 160.0).round() * 50.0
}

test "each month's bar stacks its three costs against the scale" {
  tab = open_plan(small_plan())
  expect tab.texts(css(".grid-line")) == ["$0", "$2K", "$4K", "$6K", "$8K"]
  expect tab.count(css(".month")) == 36
  expect [".new", ".old", ".traffic"].map(part => drawn(tab, 0, part)) == [700.0, 6700.0, 6900.0]
  expect [".new", ".old", ".traffic"].map(part => drawn(tab, 19, part)) == [950.0, 1950.0, 2000.0]

  // The dashes are 2 pixels thick, which is $100 on this scale, and sit on their value.
  expect drawn(tab, 19, ".staying") == 6100.0
}

test "the chart gives its figures in words too" {
  tab = open_plan(small_plan())
  expect tab.texts(css(".notes dd")) == ["$7,000", "$2,000"]
  expect tab.attribute(css(".month:last-child"), "data-tip")
    == "Dec 2029: $2,000 ($1,000 old, $950 new, $50 traffic)"
}
