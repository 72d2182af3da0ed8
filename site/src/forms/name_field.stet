// Reads the name that a form was given.
import calls
import ../rules/choice { is_same_name, looks_blank }
import ../rules/estate { Name }

// What a form accepts. A plan that has a name which can't be seen still has to open.
pub type VisibleName = Name where not looks_blank(it), "Enter a name of up to 60 characters."

// The saved name, if its field still shows it. One from a file may have spaces at its ends, or line
// breaks, which a field drops.
pub fn unchanged_name(entered: Str, saved: Name?) -> Name? {
  name = try saved
  if entered == name.replace("\r", "").replace("\n", "") { name } else { none }
}

// Cards and suggestions go by name, so two things of one kind can't share one.
pub fn check_name<K: Key + Copy>(name: Str, id: K?, names: Map<K, Text>) {
  if names.any((other, taken) => other != id and is_same_name(taken, name)) {
    fail calls.invalid("That name is already in use.", field: "name")
  }
}
