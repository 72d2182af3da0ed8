import test_tabs { BrowserTab, css, open_tab }
import ../helpers { fates, field, move_card, open_plan, stragglers_of, total_of }
import ../rules/fixtures { add_app, add_server, set_fallback }
import ../rules/names { Name }
import ../rules/plan { Plan }
import ../sample_plans { app_named, empty_plan, granite_plan, small_plan }

with test_tabs

test "a straggler is named with its cost, and marked on the board, until it's brought forward" {
  tab = open_plan(small_plan())
  expect tab.texts(css("#stragglers li > *")) == [
    "Archive keeps Granite on longer",
    "$60,000",
    "The rest leave by Q2 2027. This adds 12 months of its bills.",
  ]
  expect tab.texts(css(".straggler .name")) == ["Archive"]
  expect tab.texts(css(".keeps-on")) == ["Keeps Granite on"]

  move_card(tab, "Archive", -2)
  expect tab.count(css("#stragglers li, .straggler")) == 0
  expect tab.is_visible("In this budget, no server is kept on for its last few applications.")
}

test "the most expensive stragglers come first" {
  tab = open_tab("/")
  expect tab.texts(css("#stragglers li p")) == [
    "Microfiche index keeps Granite on longer",
    "Fleet bookings keeps Basalt on for good",
    "Room bookings keeps Quartz on for good",
  ]

  // Those are 24 months at $34,000, 41 at $18,500 and 45 at $4,300.
  expect tab.texts(css("#stragglers .amount")) == ["$816,000", "$758,500", "$193,500"]
}

test "when the rest leave partway through a quarter, the day is given" {
  tab = open_plan(small_plan())
  tab.click("Settings")
  tab.type(field("usual_fallback"), "2")
  tab.click("Save")
  expect tab.texts(css("#stragglers small"))
    == ["The rest leave by 1 Jun 2027. This adds 12 months of its bills."]
}

// Granite holds one card of applications that move in Q2 2027, and these, which aren't scheduled.
fn left_behind(movers: Int, names: [Name], are_inseparable: Bool = false) -> Plan {
  var plan = empty_plan()
  card = List.filled_by(movers, i => add_app(edit plan, "App {i}", hosting: 100))
  plan.bind(card[0], card[1..], 0)
  rest = names.map(name => add_app(edit plan, name, hosting: 100))
  if are_inseparable { plan.bind(rest[0], rest[1..], none) }
  add_server(edit plan, "Granite", 12_000, card + rest, renews_after: 12, term: 12)
  plan
}

test "half of a server's applications or fewer are stragglers, even if they're most of its cards" {
  (movers, total) = each((10, "$468,000"), (2, "$439,200"))
  tab = open_plan(left_behind(movers, ["Maps", "Permits"]))
  expect total_of(tab) == total
  expect stragglers_of(tab) == ["Maps and Permits keep Granite on for good", "$324,000"]
  expect tab.texts(css(".straggler .name")) == ["Maps", "Permits"]
}

test "most of a server's applications are stragglers only if they're at most half of its cards" {
  (are_inseparable, expected) = each<(Bool, List<Text>)>(
    (false, []),
    (true, ["Maps, Permits, and Rates keep Granite on for good", "$324,000"]),
  )

  tab = open_plan(left_behind(2, ["Maps", "Permits", "Rates"], are_inseparable: are_inseparable))
  expect stragglers_of(tab) == expected
}

test "a long fallback makes no straggler on a server's only card, until that's split" {
  var plan = granite_plan(ledger: "Q2 2027", payroll: "Q2 2027")
  (ledger, payroll) = (app_named(plan, "Ledger"), app_named(plan, "Payroll"))
  plan.bind(ledger, [payroll], plan.wave_of(ledger))
  set_fallback(edit plan, payroll, 10)
  tab = open_plan(plan)
  expect fates(tab) == ["15 Jan 2029"] and total_of(tab) == "$360,000"
  expect stragglers_of(tab).is_empty()

  tab.click("Edit Ledger")
  tab.click("Remove: Payroll")
  tab.click("Save")
  expect total_of(tab) == "$360,000"
  expect stragglers_of(tab) == ["Payroll keeps Granite on longer", "$144,000"]
}
