// What a field for choosing several things holds. Text that's typed there but never picked from the
// list counts as well, so it either names something or has to stop the form.
import ./names { is_same_name, looks_blank, spells_out }

pub data Choice<K> { picked: List<K>, typed: Text = "" }

// All that's chosen, each of them once, or none if some of the text names nothing. A pick that
// has since been deleted has no chip any more, and doesn't count.
pub fn Choice.resolve<K: Key + Copy + Owned>(self, names: Map<K, Text>) -> List<K>? {
  // A field with no text holds just what was picked, whatever the names are.
  claim if @typed.is_empty() {
    result is some(all) and every id: K { all.has(id) == (@picked.has(id) and names.has(id)) }
  }

  // Whatever the text is, something whose name can't be seen is there only if it was picked.
  claim if result is some(all) {
    every id in all { @picked.has(id) or not looks_blank(names[id]) }
  }

  Set.of(@picked.filter(id => names.has(id)) + try read_names(@typed, names)).keys()
}

// Whether the text asks for something more. It doesn't if it's blank, or if it's the whole name of
// something that's picked, or of the thing that the choice is made for.
pub fn Choice.is_seeking<K: Key + Copy + Owned>(
  self,
  names: Map<K, Text>,
  own_names: [Text],
) -> Bool {
  taken = @picked.filter_map(id => names.get(id)) + own_names
  not looks_blank(@typed) and not taken.any(name => is_same_name(name, @typed))
}

// Commas separate names, unless the whole text is a name that has them.
pub fn read_names<K: Key + Copy + Owned>(typed: Str, names: Map<K, Text>) -> List<K>? {
  claim if typed.is_empty() { result is some(all) and all.is_empty() }
  claim if result is some(all) {
    every id in all { names.has(id) and not looks_blank(names[id]) }
  }

  if looks_blank(typed) { return [] }
  if find_named(typed, names) is some(only) { return [only] }

  var found = List<K>()
  for part in typed.split(',') {
    if not looks_blank(part) { found.push(try find_named(part, names)) }
  }

  found
}

// A plan from a file may have two things of one name, and then there's no telling which is meant.
fn find_named<K: Key + Copy + Owned>(typed: Str, names: Map<K, Text>) -> K? {
  matches = names.keys().filter(id => spells_out(typed, names[id]))
  if matches is [only] { only } else { none }
}
