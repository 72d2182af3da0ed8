import ./budget { budget_rows }
import ./cards { all_cards }
import ./estate { Settings }
import ./fixtures { add_app, add_link, add_server, blank, today }
import ./listings { app_rows, link_rows, server_rows }
import ./notices { notices }
import ./stragglers { find_stragglers }
import ./suggestions { suggest }

fn sample() -> Text {
  var plan = blank()
  (a, b, c) =
    (add_app(edit plan, "A"), add_app(edit plan, "B"), add_app(edit plan, "C", fallback: 1))
  plan.bind(a, [b], 1)
  add_server(edit plan, "S", 10, [a, b, c])
  add_link(edit plan, a, c, 5)
  json.encode(plan)
}

// Where each run of digits starts and ends.
fn numbers_in(text: Str) -> List<(Int, Int)> {
  var found = List<(Int, Int)>(), from = 0
  for i, byte in text.bytes {
    if byte.is_digit() { continue }
    if from < i { found.push((from, i)) }
    from = i + 1
  }

  found
}

test "whatever number is put anywhere in a file, it's refused or it can be worked on" {
  text = sample()
  number = each(Int.min_value(), -1, 0, 11, 120, 2099, 100_000_000, Int.max_value())
  var opened = 0
  for (from, until) in numbers_in(text) {
    var plan = read_file("{text[..from]}{number}{text[until..]}") else continue
    opened += 1
    expect budget_rows(plan).size > 12 and all_cards(plan).sum(card => card.apps.size) == 3
    _ = (suggest(plan, today, 4), find_stragglers(plan))
    _ = (server_rows(plan, today), app_rows(plan), link_rows(plan), notices(plan, today))
    added = add_app(edit plan, "New")
    plan.bind(added, plan.apps.keys(), 0)
    expect all_cards(plan).size == 1
  }

  expect opened > 0
}

test "a file keeps fallback, notice and move costs up to their limits, and is refused past them" {
  var plan = blank()
  plan.change_settings(Settings { ..plan.settings, usual_fallback: 12 })
  id = add_app(edit plan, "A", fallback: 12, move_cost: 100_000_000)
  add_server(edit plan, "S", 10, [id], notice: 365)
  text = json.encode(plan)
  expect read_file(text) == plan

  (name, limit) =
    each(("usual_fallback", 12), ("fallback", 12), ("notice", 365), ("move_cost", 100_000_000))
  edited = text.replace("\"{name}\":{limit}", "\"{name}\":{each(-1, limit + 1)}")
  expect edited != text and read_file(edited) is none
}
