import test_tabs { becomes_true, css, open_tab, wait }
import ./helpers { clock_at, clock_on_the_eve, move_card, open_plan, total_of }
import ./sample_plans { small_plan }

with test_tabs

test "each move can be undone and redone, by button or by key" {
  tab = open_plan(small_plan())
  expect tab.is_disabled("Undo") and tab.is_disabled("Redo")
  move_card(tab, "Archive", -2)
  move_card(tab, "Maps", 3)
  tab.click("Undo")
  expect total_of(tab) == "$106,550"
  tab.press("ctrl+z")
  expect total_of(tab) == "$166,250" and tab.is_disabled("Undo")
  tab.press("ctrl+shift+z")
  tab.click("Redo")
  tab.reload()
  expect total_of(tab) == "$82,050"
}

test "Apply all is one step to undo" with Clock = clock_on_the_eve() {
  tab = open_plan(small_plan())
  tab.click("Apply all")
  expect becomes_true(5s, () => total_of(tab) == "$76,350")
  tab.click("Undo")
  expect total_of(tab) == "$166,250" and tab.is_disabled("Undo")
}

test "two tabs share the plan, and neither can undo the other's work" {
  first = open_plan(small_plan())
  second = open_tab("/")
  move_card(first, "Archive", -2)
  move_card(second, "Maps", 3)
  wait(1s)
  expect total_of(first) == "$82,050" and total_of(second) == "$82,050"
  expect first.is_disabled("Undo") and second.is_enabled("Undo")
}

test "a browser that can't save says so" {
  tab = open_plan(small_plan())
  tab.set_storage_full(true)
  tab.click(css("#suggestions li button"))
  expect tab.has_text(css("#notices"), "Your changes couldn't be saved on this device.")
  expect total_of(tab) == "$82,050"
}

// A test can't kill its browser, so this goes by where the plan is kept.
test "each change is saved where it outlasts a crash" {
  tab = open_tab("/")
  move_card(tab, "Email", 1)
  tab.click("Download")
  expect tab.stored(:unsent, "plan") == tab.downloads()[0].text()
}

test "the example stays as it is when a quarter begins, and a new plan starts with the next one"
    with Clock = clock_at("2027-03-31T23:59:00Z") {
  tab = open_tab("/")
  wait(2m)
  expect tab.texts(css("#column-1 h3")) == ["Q2 2027"]
  tab.click("More")
  tab.click("Load the example")
  expect tab.texts(css("#column-1 h3")) == ["Q3 2027"]
}
