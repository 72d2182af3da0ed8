import ./fixtures { add_app, blank, pin }

test "an application with no wave follows its partners only if they were changed last" {
  var plan = blank(), choice = WaveChoice()
  (id, partner) = (add_app(edit plan, "A"), add_app(edit plan, "B", wave: 2))
  expect choice.resolve(plan, id, [partner]) is none
  choice.note_new_partners()
  expect choice.resolve(plan, id, [partner]) == 2
  choice.choose(none)
  expect choice.resolve(plan, id, [partner]) is none
  choice.note_new_partners()
  expect choice.resolve(plan, id, [partner]) == 2
  pin(edit plan, id)
  expect choice.resolve(plan, id, [partner]) is none
}

test "the plan's wave is followed until one that's on the board is chosen" {
  var plan = blank(), choice = WaveChoice()
  id = add_app(edit plan, "A", wave: 1)
  plan.move(id, 3)
  expect choice.resolve(plan, id, []) == 3
  choice.choose(5)
  expect choice.resolve(plan, id, []) == 5
  choice.choose(6)
  expect choice.resolve(plan, id, []) == 3
}
