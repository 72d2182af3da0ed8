import test_tabs { BrowserTab, css, wait }
import ../helpers {
  click_slowly, clock_at, errors, fates, field, form_warnings, open_plan, stored_plan, total_of,
}
import ../sample_plans { granite_plan, small_plan }

with test_tabs

test "starting a quarter later shifts the waves, but not the contracts" {
  tab = open_plan(small_plan())
  tab.click("Settings")
  tab.type(field("start"), "Q2 2027")
  tab.click("Save")
  expect tab.texts(css("#column-1 h3")) == ["Q2 2027"]
  expect fates(tab)[0] == "15 Aug 2028"

  // The budget now leaves out three months of Granite.
  expect total_of(tab) == "$151,250"
}

test "the years, the price of traffic and the currency all show in the total" {
  tab = open_plan(small_plan())
  tab.click("Settings")
  tab.type("Title", "Treasury")
  tab.type(field("years"), "4")
  tab.type(field("gigabyte_price"), "0.085")
  tab.type(field("currency"), "Euros")
  tab.click("Save")

  // The fourth year adds $23,400 of hosting. Traffic is 3 months at 170 and 45 at 43.
  expect total_of(tab) == "€189,845"
  expect tab.is_visible("Total over 4 years") and tab.is_visible("Treasury")
}

test "waves can be added, but one that has cards in it can't be taken away" {
  tab = open_plan(small_plan())
  tab.click("Settings")
  tab.type(field("wave_count"), "4")
  tab.click("Save")
  expect errors(tab) == ["Move the cards out of Q1 2028 first."]
  tab.type(field("wave_count"), "12")
  tab.click("Save")
  expect tab.texts(css(".column h3")).last() == "Q4 2029"
}

test "a setting that's left blank is pointed out, and isn't quietly reset" {
  tab = open_plan(small_plan())
  tab.click("Settings")
  tab.type(field("years"), "")
  tab.type(field("gigabyte_price"), "")
  tab.click("Save")
  expect errors(tab).size == 2 and total_of(tab) == "$166,250"
}

test "the usual fallback starts at 0, and is at most 12 months" {
  tab = open_plan(small_plan())
  tab.click("Settings")
  expect tab.value(field("usual_fallback")) == "0"
  tab.type(field("usual_fallback"), "13")
  tab.click("Save")
  expect errors(tab) == ["Enter from 0 to 12 months."]
  tab.type(field("usual_fallback"), "12")
  tab.click("Save")
  expect fates(tab)[0] == "15 Aug 2029"
}

fn moves(applications: Str) -> List<Text> {
  ["Saving moves {applications} into or out of a quarter that has begun."]
}

test "a later first wave warns that it undoes a move, and can still be saved and undone" {
  tab = open_plan(granite_plan(ledger: "Q4 2026", renews_on: "2026-10-15", first_wave: "Q4 2026"))
  expect total_of(tab) == "$36,000"

  tab.click("Settings")
  expect form_warnings(tab).is_empty()
  tab.type(field("start"), "Q2 2027")
  expect form_warnings(tab) == moves("1 application")
  click_slowly(tab, "Save")
  expect total_of(tab) == "$108,000"
  tab.click("Undo")
  expect total_of(tab) == "$36,000"
}

test "an earlier first wave warns too, and one that touches no begun quarter doesn't" {
  tab = open_plan(granite_plan(ledger: "Q2 2027", payroll: "Q2 2028"))
  tab.click("Settings")
  tab.type(field("start"), "Q1 2027")
  expect form_warnings(tab) == moves("1 application")
  tab.type(field("start"), "Q3 2027")
  expect form_warnings(tab).is_empty()
  tab.click("Save")
  expect total_of(tab) == "$300,000"
}

test "the warning counts each application on a card, and none that's unscheduled" {
  tab = open_plan(small_plan())
  tab.click("Settings")
  for (quarter, expected) in [
    ("Q2 2027", moves("2 applications")),
    ("Q4 2026", moves("3 applications")),
    ("Q1 2026", moves("4 applications")),
    ("Q1 2027", []),
  ] {
    tab.type(field("start"), quarter)
    expect form_warnings(tab) == expected
  }
}

test "a quarter that begins just before Save is warned of before anything is saved"
    with Clock = clock_at("2027-03-31T23:59:40Z") {
  plan = granite_plan(ledger: "Q2 2027", payroll: "Q2 2028")
  tab = open_plan(plan)
  tab.click("Settings")
  tab.type(field("start"), "Q3 2027")
  wait(30s)
  expect form_warnings(tab).is_empty()
  tab.click("Save")
  expect form_warnings(tab) == moves("1 application") and stored_plan(tab) == plan
  expect tab.is_focused(field("start"))
  tab.click("Save")
  expect total_of(tab) == "$300,000"
}

test "on a phone, the warning is in sight of the first wave" {
  tab = open_plan(granite_plan(ledger: "Q2 2027", payroll: "Q2 2028"))
  tab.resize(360, 640)
  tab.click("Settings")
  tab.type(field("start"), "Q1 2027")
  warning = tab.bounding_box(css("dialog .alert"))
  expect warning.y > 0.0 and warning.y + warning.height < 600.0
}
