// Archive has already been picked.
fn with_typed(typed: Str) -> List<Int>? {
  names: Map<Int, Text> = Map.of_pairs([
    (0, "Archive"), (1, "A"), (2, "Cases"), (3, "Fish, Game"), (4, "Twin"), (5, "twin"),
  ])
  Choice { picked: [0], typed }.resolve(names)
}

test "names that are typed in full count, once each" {
  expect with_typed("") == [0] and with_typed(" , ") == [0]
  expect with_typed(" cases ") == [0, 2]
  expect with_typed("A, Cases,") == [0, 1, 2]
  expect with_typed("Cases, Archive, cases") == [0, 2]
  expect with_typed("Fish, Game") == [0, 3]
}

test "text that isn't all names is never guessed at, or partly taken" {
  expect with_typed(each("Case", "A, Case", "Case, A", "A Cases", "Fish", "Twin")) is none
}
