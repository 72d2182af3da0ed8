import test_tabs { BrowserTab, css, role, wait }
import ../helpers {
  chips, click_slowly, clock_at, errors, fates, field, open_plan, pick, rows_of, stored_plan,
  total_of,
}
import ../rules/fixtures { add_app }
import ../sample_plans { granite_plan, small_plan }

with test_tabs

fn start_adding_chalk() -> BrowserTab {
  tab = open_plan(small_plan())
  tab.click("Add server")
  tab.type("Name", "Chalk")
  tab.type("Cost a month", "700")
  tab.type(field("renews_on"), "2027-03-31")
  tab.type(field("term"), "6")
  tab
}

test "a new server is billed until the renewal after its application leaves" {
  tab = start_adding_chalk()
  pick(tab, "Applications on it", "Ledger")
  tab.click("Save")

  // Ledger leaves on 1 April, a day too late, so there are bills from January to August.
  expect fates(tab) == ["15 Aug 2028", "Never emptied", "30 Sep 2027"]
  expect total_of(tab) == "$171,850"
  expect tab.texts(css("#column-2 .server-tag")) == ["Granite", "Chalk"]
}

test "names that are typed with commas between them all go on the server" {
  tab = start_adding_chalk()
  tab.type("Applications on it", "Ledger, archive")
  click_slowly(tab, "Save")
  expect fates(tab) == ["15 Aug 2028", "Never emptied", "31 Mar 2028"]
  expect tab.texts(css("#column-2 .server-tag")) == ["Granite", "Chalk"]
}

test "Enter takes the name that's typed in full, and not a longer one" {
  var plan = small_plan()
  _ = add_app(edit plan, "Map")
  tab = open_plan(plan)
  tab.click("Add server")
  tab.type("Applications on it", "Map")
  tab.press("enter")
  expect chips(tab) == ["Map ×"]
}

test "a server isn't saved while its applications have a name that's unknown" {
  tab = start_adding_chalk()
  tab.type("Applications on it", "Ledger, Fax")
  if each(true, false) { tab.press("enter") } else { click_slowly(tab, "Save and add another") }
  expect errors(tab) == ["“Ledger, Fax” hasn't been added. Pick from the list, or clear it."]
  expect tab.value("Name") == "Chalk" and total_of(tab) == "$166,250"
}

test "a later renewal date lets a straggler leave in time" {
  tab = open_plan(small_plan())
  tab.click("Edit Granite")
  expect tab.value(field("renews_on")) == "2027-08-15" and tab.value(field("term")) == "12"
  tab.type(field("renews_on"), "2028-01-01")
  tab.click("Save")
  expect fates(tab)[0] == "1 Jan 2028" and total_of(tab) == "$131,250"
}

test "a server needs a believable date and term, and a name of its own" {
  tab = open_plan(small_plan())
  tab.click("Edit Granite")
  tab.type(field("renews_on"), "2127-08-15")
  tab.type(field("term"), "0")
  tab.click("Save")
  expect errors(tab) == ["Enter a date from 2000 to 2099.", "Enter from 1 to 120 months."]

  tab.press("escape")
  tab.click("Edit Granite")
  tab.type("Name", "SLATE")
  tab.click("Save")
  expect errors(tab) == ["That name is already in use."]
}

test "deleting a server keeps its applications" {
  tab = open_plan(small_plan())
  tab.click("Edit Granite")
  tab.click("Delete")
  expect total_of(tab) == "$71,250" and tab.count(css(".column .name")) == 5
}

test "a server's notice is saved and listed, is at most 365 days, and is none if it's blank" {
  tab = open_plan(small_plan())
  tab.click(role(:tab, "Servers"))
  tab.click("Edit Granite")
  tab.type(field("notice"), each("366", "-1"))
  tab.click("Save")
  expect errors(tab) == ["Enter from 0 to 365 days."]

  // Archive leaves on 1 January 2028, which is 227 days before a renewal.
  tab.type(field("notice"), "228")
  tab.click("Save")
  tab.reload()
  tab.click(role(:tab, "Servers"))
  expect rows_of(tab)[0].ends_with("| 12 months | 228 | 15 Aug 2029 | $155,000")

  tab.click("Edit Granite")
  expect tab.value(field("notice")) == "228"
  tab.type(field("notice"), "")
  tab.click("Save")
  expect rows_of(tab)[0].ends_with("| 12 months | 0 | 15 Aug 2028 | $95,000")
  tab.click("Undo")
  expect total_of(tab) == "$226,250"
}

const paid_until = "It's paid for until this day."
const has_passed = "This date has passed, and terms are counted from it."

fn next_renews(day: Str) -> Text {
  "{has_passed} If the server is still running, it next renews on {day}."
}

fn renewal_hint(tab: BrowserTab) -> Text {
  tab.texts(css("label:has([name=renews_on]) small")).join(" | ")
}

test "a renewal date that has passed is warned of, with the next one by the term that's typed" {
  tab = open_plan(granite_plan(ledger: "Q2 2027", renews_on: "2026-06-15"))
  expect total_of(tab) == "$60,000"

  tab.click("Edit Granite")
  expect renewal_hint(tab) == next_renews("15 Jun 2027")
  tab.type(field("term"), "36")
  expect renewal_hint(tab) == next_renews("15 Jun 2029")
  tab.type(field("renews_on"), "2027-06-15")
  expect renewal_hint(tab) == paid_until
  tab.click("Save")
  expect total_of(tab) == "$60,000" and fates(tab) == ["15 Jun 2027"]
}

test "yesterday has passed and today hasn't, and either is saved as it's entered" {
  tab = open_plan(granite_plan(ledger: "Q2 2027", payroll: "Q2 2028"))
  tab.click("Edit Granite")
  tab.type(field("renews_on"), "2027-03-01")
  expect renewal_hint(tab) == paid_until
  tab.type(field("renews_on"), "2027-02-28")
  expect renewal_hint(tab) == next_renews("28 Feb 2028")
  click_slowly(tab, "Save")
  expect total_of(tab) == "$348,000"

  saved = stored_plan(tab)
  tab.click("Edit Granite")
  expect tab.value(field("renews_on")) == "2027-02-28"
  expect renewal_hint(tab) == next_renews("28 Feb 2028")
  tab.click("Save")
  expect not tab.is_visible("Save") and stored_plan(tab) == saved
  tab.click("Undo")
  expect total_of(tab) == "$336,000" and tab.is_disabled("Undo")
}

test "the warning names a renewal only for a date and a term that could be saved" {
  tab = open_plan(small_plan())
  tab.click("Add server")
  expect renewal_hint(tab) == paid_until
  for (day, term, hint) in [
    ("2026-03-01", "12", next_renews("1 Mar 2027")),
    ("2026-10-31", " 6 ", next_renews("30 Apr 2027")),
    ("2000-01-01", "120", next_renews("1 Jan 2030")),
    ("2026-06-15", "", Text(has_passed)),
    ("2026-06-15", "1", next_renews("15 Mar 2027")),
    ("2026-06-15", "٣٦", next_renews("15 Jun 2029")),
    ("2026-06-15", "0", Text(has_passed)),
    ("2026-06-15", "121", Text(has_passed)),
    ("2026-06-15", "1x", Text(has_passed)),
    ("1999-12-31", "12", Text(has_passed)),
    ("", "12", Text(paid_until)),
  ] {
    tab.type(field("term"), term)
    tab.type(field("renews_on"), day)
    expect (renewal_hint(tab), tab.value(field("term"))) == (hint, term)
  }
}

test "a term that's mistyped stays in its field while the rest of the form is filled in" {
  tab = open_plan(small_plan())
  tab.click("Edit Granite")
  typed = each("130", "1x")
  tab.type(field("term"), typed)
  tab.click("Remove: Ledger")
  expect tab.value(field("term")) == typed
}

test "the warning comes when the date passes while the form is open"
    with Clock = clock_at("2028-01-15T23:59:00Z") {
  tab = open_plan(granite_plan(ledger: "Q2 2027", payroll: "Q2 2028"))
  tab.click("Edit Granite")
  expect renewal_hint(tab) == paid_until
  wait(2m)
  expect renewal_hint(tab) == next_renews("15 Jan 2029")
}
