// What the forms have in common.
import calls
import text_search
import widgets/combobox { MultiSelect, Option }
import widgets/toasts
import ../editor
import ../rules/choice { Choice, is_same_name, looks_blank, spells_out }
import ../rules/estate { Name }

// What a form's submit buttons ask for.
pub type Next = close | another

// What a form accepts. A plan that has a name which can't be seen still has to open.
pub type VisibleName = Name where not looks_blank(it), "Enter a name of up to 60 characters."

// A label that sits beside another. The wrapper keeps its error message in the same column.
pub view Field(children: view()) {
  <div><label>children()</label></div>
}

pub view Buttons(is_new: Bool, on.delete) {
  <footer>
    if not is_new {
      <button type="button" class="ghost danger delete" on.click={on.delete()}>"Delete"</button>
    }
    <button type="button" on.click={editor.close()}>"Cancel"</button>
    <button class="primary" name="next" value="close">"Save"</button>
    if is_new {
      <button name="next" value="another">"Save and add another"</button>
    }
  </footer>
}

// Closes the form after a save, or opens a blank one of the same kind.
pub fn finish(next: Next, saved: Str) {
  if next == :another and editor.subject is some(subject) {
    editor.open(copy subject)
    toasts.show("Added {saved}.", kind: :success)
  } else {
    editor.close()
  }
}

pub fn finish_deleting(deleted: Str) {
  editor.close()
  toasts.show("Deleted {deleted}. Undo brings it back.")
}

// The saved name, if its field still shows it. One from a file may have spaces at its ends, or line
// breaks, which a field drops.
pub fn unchanged_name(entered: Str, saved: Name?) -> Name? {
  name = try saved
  if entered == name.replace("\r", "").replace("\n", "") { name } else { none }
}

// Cards and suggestions go by name, so two things of one kind can't share one.
pub fn check_name<K: Key + Copy>(name: Str, id: K?, names: Map<K, Text>) {
  if names.any((other, taken) => other != id and is_same_name(taken, name)) {
    fail calls.invalid("That name is already in use.", field: "name")
  }
}

// All that a picker holds. Text in it that names nothing stops the form, since it would be lost.
pub fn read_picker<K: Key + Copy + Owned>(
  id: Str,
  choice: Choice<K>,
  names: Map<K, Text>,
) -> List<K> {
  choice.resolve(names) else fail calls.invalid(
    "“{choice.typed.trim()}” hasn't been added. Pick from the list, or clear it.",
    field: id,
  )
}

// MultiSelect's Enter takes the first option, and it has no mode in which none is active. So this
// one, which is hidden, goes first whenever Enter should add nothing.
const nothing = Option { value: "", label: "nothing" }

// A field for choosing several things by name. Its form reads it with `read_picker`.
// Nothing may change as it's left, or Save could move from under the click that left it.
// `own_names` are those of the thing that the form is about, if it's of the kind that's listed.
pub view Picker<K: Key + Copy + Owned>(
  id: HtmlName,
  label: Str,
  hint: Str,
  names: Map<K, Text>,
  edit choice: Choice<K>,
  own_names: [Text] = [],
  on.change,
) {
  live options = List.filled_by(names.size, i => Option { value: "{i}", label: names.value_at(i) })
  live chips = @choice.picked.filter_map(each => @options.get(try names.position(each)))

  // Enter takes the first of these, so a name that's typed in full goes before those that have it.
  live matches = @options
    .filter(option => text_search.contains(option.label, @choice.typed.trim()))
    .filter(option => not @chips.has(option))
    .sorted_by(option => not spells_out(@choice.typed, option.label))

  // A closed list starts with a name, so that the arrow that opens it reaches one.
  var is_open = false
  live starts_with_nothing =
    @is_open and not @matches.is_empty() and not @choice.is_seeking(names, own_names)

  fn pick(chosen: [Option]) {
    if chosen.size > @chips.size { @is_open = false }
    if chosen.has(nothing) { return }
    @choice.picked = chosen.filter_map(option => names.keys().get(try option.value.to_int()))
    on.change()
  }

  fn search(typed: Str) {
    @is_open = true
    if typed == @choice.typed { return }
    @choice.typed = typed
    on.change()
  }

  // The form puts a message for this name in the fieldset.
  <fieldset class="picker" name={id}>
    <label for={id}>{label}</label>
    <MultiSelect
      id={id}
      chosen={@chips}
      options={if @starts_with_nothing { [nothing] + @matches } else { @matches }}
      no_options={if @choice.resolve(names) is none { "Nothing matches." } else { "" }}
      on.search={search(value)}
      on.change={pick(value)}
      on.click={@is_open = true}
      on.keydown={if event.key is "ArrowDown" | "ArrowUp" { @is_open = true }}
      on.keydown.escape={@is_open = false}
      on.blur={@is_open = false}
    >
      view row(option) {
        <span class.nothing={option == nothing}>{option.label}</span>
      }
    </MultiSelect>
    <small>{hint}</small>
  </fieldset>
}
