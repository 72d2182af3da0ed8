import test_tabs { becomes_true, css, open_tab, role }
import ./helpers {
  carry, clock_at, fates, field, figure, move_card, offers, open_plan, pick, stragglers_of,
  total_of,
}
import ./rules/fixtures { add_app, add_server, pin }
import ./sample_plans { large_plan, small_plan }

with test_tabs

test "a first visit goes as README.md's example says"
    with Clock = clock_at(each("2027-03-01T09:00:00Z", "2027-06-09T09:00:00Z")) {
  tab = open_tab("/")
  expect tab.texts(css("#total dd")) == ["$4,612,780", "$484,780 more than staying put"]
  expect stragglers_of(tab)[..2] == ["Microfiche index keeps Granite on longer", "$816,000"]

  first = offers(tab)[0]
  expect first.starts_with("Move Microfiche index to ")
  tab.click("Apply: {first}")
  expect total_of(tab) == "$3,798,280"

  tab.click("Apply all")
  expect becomes_true(5s, () => offers(tab).is_empty())
  expect total_of(tab) == "$2,674,960" and figure(tab, "servers-off") == "6 of 6"
}

test "someone can go from a blank plan to a server that's switched off" {
  tab = open_tab("/")
  tab.click("New plan")
  tab.click("Add a server")
  tab.type("Name", "Oak")
  tab.type("Cost a month", "1000")
  tab.type(field("renews_on"), "2027-10-01")
  tab.click("Save")
  tab.click("Add an application")
  tab.type("Name", "Licenses")
  tab.type("New hosting a month", "100")
  pick(tab, "Runs on", "Oak")
  tab.click("Save")
  expect total_of(tab) == "$48,000"

  // The budget is the 48 months from April 2027. That's 6 of Oak, and 42 of new hosting.
  tab.click("Apply: Move Licenses to Q4 2027")
  expect total_of(tab) == "$10,200" and fates(tab) == ["1 Oct 2027"]

  // A quarter later, it misses the renewal.
  move_card(tab, "Licenses", 1)
  expect total_of(tab) == "$21,900" and fates(tab) == ["1 Oct 2028"]
}

test "every tab fits a phone" {
  tab = open_tab("/")
  tab.resize(360, 740)
  for name in ["Board", "Servers", "Applications", "Traffic", "Budget", "Notices"] {
    tab.click(role(:tab, name))
    expect not tab.overflows_horizontally(css("html, [role=tablist]"))
  }
}

test "no table has a column cut off on a small laptop" {
  tab = open_tab("/")
  tab.resize(1100, 740)
  for name in ["Servers", "Applications", "Traffic", "Budget", "Notices"] {
    tab.click(role(:tab, name))
    (table, panel) = (tab.bounding_box(css("table")), tab.bounding_box(css(".panel")))
    expect (name, table.x + table.width < panel.x + panel.width) == (name, true)
  }
}

test "nothing is told only to a mouse" {
  // These tips repeat what the settings, the timeline, the board and the page's foot have in words.
  said_elsewhere = ".load, .ending, .stretch, .price, #overlap"
  tab = open_tab("/")
  for name in ["Board", "Servers", "Applications", "Traffic", "Budget", "Notices"] {
    tab.click(role(:tab, name))
    expect tab.count(css("[data-tip]")) > 0
    expect tab.count(css("[data-tip]:not(button, [tabindex], {said_elsewhere})")) == 0
  }
}

test "no run of clicks and keys breaks the page" {
  set_time_limit(120s)
  open_tab("/").run_random_steps(120)
}

test "a large department's plan can be worked on" {
  set_time_limit(120s)
  tab = open_plan(large_plan())
  before = total_of(tab)
  tab.hover("Edit App 0")
  expect tab.count(css(".column .name")) == 200
  carry(tab, "App 0", 0)
  expect tab.count(css(".drop-price")) == 13
  tab.press("left")
  expect total_of(tab) != before
  tab.press("space")
  expect tab.count(css("#suggestions li")) == 4
}

test "the longest names stay inside their cards and out of the timeline" {
  var plan = small_plan()
  id = add_app(edit plan, "W".repeat(60))
  if each(false, true) {
    plan.bind(id, [add_app(edit plan, "Partner")], none)
    pin(edit plan, id)
  }

  add_server(edit plan, "M".repeat(60), 100, [id])
  tab = open_plan(plan)
  expect not tab.overflows_horizontally(css("#column-0 ul"))
  expect not tab.bounding_boxes(css(".lane .server-tag"))[2]
    .overlaps(tab.bounding_boxes(css(".track"))[2])
}
