// Reads the "Name" field of an application's or a server's form.
import calls
import ../rules/names { Name, VisibleName, is_in_use, name_to_save }

// The name to save for `id`, which is one of `names` unless it's new. One that's in use stops the
// form.
pub fn read_name<K: Key + Copy>(entered: VisibleName, id: K?, names: Map<K, Text>) -> Name {
  name = name_to_save(entered, if id is some(known) { names.get(known) } else { none })
  if is_in_use(name, id, names) {
    fail calls.invalid("That name is already in use.", field: "name")
  }

  name
}
