import test_tabs { css, role, wait }
import ../helpers { clock_at, field, move_card, open_plan, rows_of, total_of }
import ../rules/calendar { date_name }
import ../rules/contract { Contract }
import ../rules/estate { Server, Settings }
import ../rules/fixtures { add_app, add_server, blank, start, today }
import ../sample_plans { granite_plan, small_plan }

with test_tabs

test "the servers are listed with their contracts, and add up to the old hosting" {
  tab = open_plan(small_plan())
  tab.click(role(:tab, "Servers"))
  expect rows_of(tab) == [
    "Granite | Archive, Ledger, Payroll, Pensions | $5,000 | 15 Aug 2027 | 12 months | 0 | 15 Aug 2028 | $95,000",
    "Slate | Maps | $1,000 | 15 May 2027 | 6 months | 0 | Never emptied | $36,000",
  ]
}

test "the applications are listed with their waves, and add up to the new hosting" {
  tab = open_plan(small_plan())
  tab.click(role(:tab, "Applications"))
  expect rows_of(tab) == [
    "Archive | Granite |  | Any time | Q1 2028 | 0 (usual) | $50 | $0 | $1,200",
    "Ledger | Granite |  | Any time | Q2 2027 | 0 (usual) | $200 | $0 | $6,600",
    "Maps | Slate |  | Q3 2027 | Not scheduled | 0 (usual) | $100 | $0 | $0",
    "Payroll | Granite | Pensions | Any time | Q1 2027 | 0 (usual) | $400 | $0 | $14,400",
    "Pensions | Granite | Payroll | Any time | Q1 2027 | 0 (usual) | $300 | $0 | $10,800",
  ]
}

test "traffic is listed with the months that it crosses for, and can be changed or deleted" {
  tab = open_plan(small_plan())
  tab.click(role(:tab, "Traffic"))
  expect rows_of(tab)
    == ["Maps ↔ Ledger | 500 | $50 | 33 | $1,650", "Payroll ↔ Ledger | 2,000 | $200 | 3 | $600"]

  tab.click("Edit Payroll ↔ Ledger")
  tab.type(field("volume"), "10,000")
  tab.click("Save")
  tab.click("Edit Maps ↔ Ledger")
  tab.click("Delete")
  expect rows_of(tab) == ["Payroll ↔ Ledger | 10,000 | $1,000 | 3 | $3,000"]
  expect total_of(tab) == "$167,000"
}

test "an empty table says so" {
  tab = open_plan(blank())
  tab.click(role(:tab, "Servers"))
  expect tab.is_visible("There are no servers yet.")
}

test "a renewal date that has passed is shown as the next one to come" {
  var plan = blank()
  add_server(edit plan, "Oak", 10, [add_app(edit plan, "A", wave: 0)], renews_after: -14, term: 12)
  tab = open_plan(plan)
  tab.click(role(:tab, "Servers"))
  expect rows_of(tab) == ["Oak | A | $10 | 15 Nov 2027 | 12 months | 0 | 15 Nov 2027 | $100"]
}

test "a renewal that comes before the first wave is still the next one" {
  var plan = blank()
  plan.change_settings(Settings { ..plan.settings, start: start + 3 })
  add_server(edit plan, "Oak", 10, [add_app(edit plan, "A", wave: 0)], renews_after: 2, term: 36)
  tab = open_plan(plan)
  tab.click(role(:tab, "Servers"))
  expect rows_of(tab) == ["Oak | A | $10 | 15 Mar 2027 | 36 months | 0 | 15 Mar 2030 | $350"]
}

test "the next renewal is the first from today on, whenever the plan starts" {
  var plan = blank(), expected = List<Text>()
  plan.change_settings(Settings { ..plan.settings, start: start + each(-12, 0, 3, 24) })
  apps = [add_app(edit plan, "Stays")]
  for days in [-400, -28, -1, 0, 1, 45, 900] {
    renews_on = today.plus_days(days) else panic("that's a date")
    for term in [1, 12] {
      contract = Contract { renews_on, term }
      _ = plan.save_server(none, Server { name: "{days}, {term}", cost: 0, contract, apps })

      var next = renews_on, terms = 0
      while next < today {
        terms += 1
        next = renews_on.plus_months(terms * term) else panic("that's a date")
      }

      expected.push(date_name(next))
    }
  }

  tab = open_plan(plan)
  tab.click(role(:tab, "Servers"))
  expect rows_of(tab).map(row => Text(row.split_text(" | ").list()[3])) == expected
}

test "a server that's already off has no next renewal" {
  tab = open_plan(granite_plan(ledger: "Q3 2027", renews_on: "2027-01-15", first_wave: "Q1 2027"))
  move_card(tab, "Ledger", -2)
  tab.click(role(:tab, "Servers"))
  expect rows_of(tab) == ["Granite | Ledger | $12,000 | None | 12 months | 0 | 15 Jan 2027 | $0"]
}

test "a server that's been emptied still has the renewal that it will go at" {
  tab = open_plan(granite_plan(ledger: "Q1 2027", renews_on: "2027-10-15", first_wave: "Q1 2027"))
  tab.click(role(:tab, "Servers"))
  expect rows_of(tab)
    == ["Granite | Ledger | $12,000 | 15 Oct 2027 | 12 months | 0 | 15 Oct 2027 | $108,000"]
}

test "a server's last renewal is shown on the day itself, and not on the next"
    with Clock = clock_at("2027-10-15T23:59:00Z") {
  tab = open_plan(granite_plan(ledger: "Q1 2027", renews_on: "2027-10-15", first_wave: "Q1 2027"))
  tab.click(role(:tab, "Servers"))
  expect rows_of(tab)[0].contains("$12,000 | 15 Oct 2027 |")
  wait(2m)
  expect rows_of(tab)[0].contains("$12,000 | None |")
}
