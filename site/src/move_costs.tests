// What the cost of a move does to the totals and the suggestions. Today is 1 March 2027.
import test_tabs { css }
import ./helpers { carry, csv_of, enter, figure, offers, open_plan, rows_in, total_of }
import ./rules/fixtures { add_app, add_link, add_server }
import ./sample_plans { app_named, granite_plan }

with test_tabs

test "inseparable applications each have their own fallback and their own move to pay for" {
  var plan = granite_plan(ledger: "Q4 2027", ledger_move_cost: 20_000, notice: 30)
  ledger = app_named(plan, "Ledger")
  payroll = add_app(edit plan, "Payroll", hosting: 2000, fallback: 6, move_cost: 5000)
  plan.bind(payroll, [ledger], plan.wave_of(ledger))
  add_server(edit plan, "Slate", 5000, [payroll], renews_after: 12, term: 12, notice: 30)
  add_link(edit plan, ledger, payroll, 10_000)

  tab = open_plan(plan)
  expect tab.texts(css(".part dt")) == ["Old hosting", "New hosting", "Crossing traffic", "Moves"]
  expect tab.texts(css(".part dt + dd")) == ["$213,000", "$90,000", "$0", "$25,000"]
  expect total_of(tab) == "$328,000"
  expect rows_in(tab, "Notices")
    == ["Granite | 16 Dec 2027 | 76 | 15 Jan 2028", "Slate | 16 Dec 2028 | 259 | 15 Jan 2029"]
  expect csv_of(tab, "Notices")[1..]
    == ["Granite,2027-12-16,76,2028-01-15,", "Slate,2028-12-16,259,2029-01-15,"]
}

test "a move is only suggested if it earns back its cost, which is only paid once it's scheduled" {
  tab = open_plan(granite_plan(ledger: "Not scheduled", ledger_move_cost: 300_000))
  expect total_of(tab) == "$432,000" and figure(tab, "moves") == "$0" and offers(tab).is_empty()
  carry(tab, "Ledger", 0)
  expect tab.texts(css("#column-4 :is(h3, .drop-price)")) == ["Q1 2028", "+$3,000"]
  tab.press("escape")

  enter(tab, "Edit Ledger", "move_cost", "200000")
  expect offers(tab) == ["Move Ledger to Q1 2028", "−$97,000"]
  tab.click("Apply: Move Ledger to Q1 2028")
  expect tab.texts(css("#total dd"))
    == ["$335,000", "$97,000 less than staying put, ahead from Jul 2029"]
  expect figure(tab, "overlap") == "$0"
  expect rows_in(tab, "Budget")[3]
    == "Q1 2028 | $0 | $3,000 | $0 | $200,000 | $203,000 | $36,000 | -$167,000 | Granite"
  expect csv_of(tab, "Budget")[4]
    == `"Q1 2028","0","3000","0","200000","203000","36000","-167000","Granite"`
}
