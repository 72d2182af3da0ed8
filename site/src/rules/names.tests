type Gap = space | no_break | narrow | tab
type Padding = gap(Gap) | zero_width | byte_order_mark

table spelling_of(padding: Padding) -> Str {
  :gap(:space)     => " "
  :gap(:no_break)  => "\u{a0}"
  :gap(:narrow)    => "\u{202f}"
  :gap(:tab)       => "\t"
  :zero_width      => "\u{200b}"
  :byte_order_mark => "\u{feff}"
}

fn spell(padding: [Padding]) -> Text { padding.map(part => spelling_of(part)).join("") }

test "names that read the same are the same, and others aren't" (
  before: List<Padding>,
  gap: Gap,
  between: List<Padding>,
  after: List<Padding>,
) {
  word = each("Café", "CAFÉ", "cafe\u{301}")
  typed = spell(before) + word + spelling_of(:gap(gap)) + spell(between) + "menu" + spell(after)
  expect is_same_name(typed, "Café menu")
  expect not is_same_name(typed, each("Cafe menu", "Cafémenu", "Café menus", "Café"))
}

test "text looks blank unless it has something to see" (
  before: List<Padding>,
  after: List<Padding>,
) {
  unseen = each(
    "",
    "\u{200e}",
    "\u{ad}",
    "\u{3164}",
    "\u{fe0f}",
    "\u{202a}\u{202c}",
    "\u{1}",
    "\u{2800}",
    "\u{fff9}",
    "\u{e0041}",
  )
  expect looks_blank(spell(before) + unseen + spell(after))
  expect not looks_blank(spell(before) + unseen + each("a", ".", "地", "❤\u{fe0f}") + spell(after))
}
