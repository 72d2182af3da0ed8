import test_tabs { BrowserTab, css, role }
import ../helpers { click_slowly, field, open_plan, pick, rows_of, small_plan, total_of }
import ../rules/fixtures { add_app }

with test_tabs

fn start_adding_chalk() -> BrowserTab {
  tab = open_plan(small_plan())
  tab.click("Add server")
  tab.type("Name", "Chalk")
  tab.type("Cost a month", "700")
  tab.type(field("renews_on"), "2027-03-31")
  tab.type(field("term"), "6")
  tab
}

test "a new server is billed until the renewal after its application leaves" {
  tab = start_adding_chalk()
  pick(tab, "Applications on it", "Ledger")
  tab.click("Save")

  // Ledger leaves on 1 April, a day too late, so there are bills from January to August.
  expect tab.texts(css(".fate")) == ["15 Aug 2028", "Never emptied", "30 Sep 2027"]
  expect total_of(tab) == "$171,850"
  expect tab.texts(css("#column-2 .server-tag")) == ["Granite", "Chalk"]
}

test "names that are typed with commas between them all go on the server" {
  tab = start_adding_chalk()
  tab.type("Applications on it", "Ledger, archive")
  click_slowly(tab, "Save")
  expect tab.texts(css(".fate")) == ["15 Aug 2028", "Never emptied", "31 Mar 2028"]
  expect tab.texts(css("#column-2 .server-tag")) == ["Granite", "Chalk"]
}

test "Enter takes the name that's typed in full, and not a longer one" {
  var plan = small_plan()
  _ = add_app(edit plan, "Map")
  tab = open_plan(plan)
  tab.click("Add server")
  tab.type("Applications on it", "Map")
  tab.press("enter")
  expect tab.texts(css(".chip")) == ["Map ×"]
}

test "a server isn't saved while its applications have a name that's unknown" {
  tab = start_adding_chalk()
  tab.type("Applications on it", "Ledger, Fax")
  if each(true, false) { tab.press("enter") } else { click_slowly(tab, "Save and add another") }
  expect tab.texts(css(".field-error"))
    == ["“Ledger, Fax” hasn't been added. Pick from the list, or clear it."]
  expect tab.value("Name") == "Chalk" and total_of(tab) == "$166,250"
}

test "a later renewal date lets a straggler leave in time" {
  tab = open_plan(small_plan())
  tab.click("Edit Granite")
  expect tab.value(field("renews_on")) == "2027-08-15" and tab.value(field("term")) == "12"
  tab.type(field("renews_on"), "2028-01-01")
  tab.click("Save")
  expect tab.texts(css(".fate"))[0] == "1 Jan 2028" and total_of(tab) == "$131,250"
}

test "a server needs a believable date and term, and a name of its own" {
  tab = open_plan(small_plan())
  tab.click("Edit Granite")
  tab.type(field("renews_on"), "2127-08-15")
  tab.type(field("term"), "0")
  tab.click("Save")
  expect tab.texts(css(".field-error"))
    == ["Enter a date from 2000 to 2099.", "Enter from 1 to 120 months."]

  tab.press("escape")
  tab.click("Edit Granite")
  tab.type("Name", "SLATE")
  tab.click("Save")
  expect tab.texts(css(".field-error")) == ["That name is already in use."]
}

test "deleting a server keeps its applications" {
  tab = open_plan(small_plan())
  tab.click("Edit Granite")
  tab.click("Delete")
  expect total_of(tab) == "$71,250" and tab.count(css(".column .name")) == 5
}

test "a server's notice is saved and listed, is at most 365 days, and is none if it's blank" {
  tab = open_plan(small_plan())
  tab.click(role(:tab, "Servers"))
  tab.click("Edit Granite")
  tab.type(field("notice"), each("366", "-1"))
  tab.click("Save")
  expect tab.texts(css(".field-error")) == ["Enter from 0 to 365 days."]

  // Archive leaves on 1 January 2028, which is 227 days before a renewal.
  tab.type(field("notice"), "228")
  tab.click("Save")
  tab.reload()
  tab.click(role(:tab, "Servers"))
  expect rows_of(tab)[0].ends_with("| 12 months | 228 | 15 Aug 2029 | $155,000")

  tab.click("Edit Granite")
  expect tab.value(field("notice")) == "228"
  tab.type(field("notice"), "")
  tab.click("Save")
  expect rows_of(tab)[0].ends_with("| 12 months | 0 | 15 Aug 2028 | $95,000")
  tab.click("Undo")
  expect total_of(tab) == "$226,250"
}
