import test_tabs { css }
import ../helpers { field, open_plan, small_plan, total_of }

with test_tabs

test "starting a quarter later shifts the waves, but not the contracts" {
  tab = open_plan(small_plan())
  tab.click("Settings")
  tab.type(field("start"), "Q2 2027")
  tab.click("Save")
  expect tab.texts(css("#column-1 h3")) == ["Q2 2027"]
  expect tab.texts(css(".fate"))[0] == "15 Aug 2028"

  // The budget now leaves out three months of Granite.
  expect total_of(tab) == "$151,250"
}

test "the years, the price of traffic and the currency all show in the total" {
  tab = open_plan(small_plan())
  tab.click("Settings")
  tab.type("Title", "Treasury")
  tab.type(field("years"), "4")
  tab.type(field("gigabyte_price"), "0.085")
  tab.type(field("currency"), "Euros")
  tab.click("Save")

  // The fourth year adds $23,400 of hosting. Traffic is 3 months at 170 and 45 at 43.
  expect total_of(tab) == "€189,845"
  expect tab.is_visible("Total over 4 years") and tab.is_visible("Treasury")
}

test "waves can be added, but one that has cards in it can't be taken away" {
  tab = open_plan(small_plan())
  tab.click("Settings")
  tab.type(field("wave_count"), "4")
  tab.click("Save")
  expect tab.texts(css(".field-error")) == ["Move the cards out of Q1 2028 first."]
  tab.type(field("wave_count"), "12")
  tab.click("Save")
  expect tab.texts(css(".column h3")).last() == "Q4 2029"
}

test "a setting that's left blank is pointed out, and isn't quietly reset" {
  tab = open_plan(small_plan())
  tab.click("Settings")
  tab.type(field("years"), "")
  tab.type(field("gigabyte_price"), "")
  tab.click("Save")
  expect tab.count(css(".field-error")) == 2 and total_of(tab) == "$166,250"
}

test "the usual fallback starts at 0, and is at most 12 months" {
  tab = open_plan(small_plan())
  tab.click("Settings")
  expect tab.value(field("usual_fallback")) == "0"
  tab.type(field("usual_fallback"), "13")
  tab.click("Save")
  expect tab.texts(css(".field-error")) == ["Enter from 0 to 12 months."]
  tab.type(field("usual_fallback"), "12")
  tab.click("Save")
  expect tab.texts(css(".fate"))[0] == "15 Aug 2029"
}
