// What makes a good name for an application, a server or a plan, and when two names are the same.
import unicode

// What a plan may hold. It may be invisible, since a file that has such a name still has to open.
pub type Name = Text where is_name(it)

// What a form accepts.
pub type VisibleName = Text
  where is_name(it) and not looks_blank(it), "Enter a name of up to 60 characters."

fn is_name(text: Str) -> Bool { not text.is_blank() and text.char_count() <= 60 }

// A name that has been changed is saved without the spaces at its ends.
pub fn name_to_save(entered: VisibleName, saved: Str?) -> Name {
  unchanged(entered, saved) else entered.trim()
}

// A title is saved as it's entered.
pub fn title_to_save(entered: VisibleName, saved: Str) -> Name {
  unchanged(entered, saved) else entered
}

// The saved name, if its field still shows it. One from a file may have spaces at its ends, or line
// breaks, which a field drops.
fn unchanged(entered: Str, saved: Str?) -> Str? {
  name = try saved
  if entered == name.replace("\r", "").replace("\n", "") { name } else { none }
}

// Cards and suggestions go by name, so two things of one kind can't share one. `id` is the thing
// that's being named, unless that's new.
pub fn is_in_use<K: Key + Copy>(name: Str, id: K?, names: Map<K, Text>) -> Bool {
  names.any((other, taken) => other != id and is_same_name(taken, name))
}

// Whether the typed text is the whole of this name. An invisible name can't be typed, since it
// would be the same as an empty field.
pub fn spells_out(typed: Str, name: Str) -> Bool {
  is_same_name(name, typed) and not looks_blank(name)
}

// Whether two names read the same on the page, apart from their case.
pub fn is_same_name(a: Str, b: Str) -> Bool { name_key(a) == name_key(b) }

fn name_key(name: Str) -> Text {
  var visible = ""
  for char in name.chars {
    if not unicode.is_default_ignorable(char) { visible.push_char(char) }
  }

  unicode.name_key(unicode.words(visible).join(" "))
}

// Whether this has only spaces and invisible characters. Unicode's list of those leaves out the
// controls, the empty Braille cell and the marks around an annotation.
pub fn looks_blank(text: Str) -> Bool {
  text.chars.all(char => {
    char.is_space()
      or unicode.is_default_ignorable(char)
      or unicode.category(char) == :control
      or char is '\u{2800}' | '\u{fff9}'..='\u{fffb}'
  })
}
