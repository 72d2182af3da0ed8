// What the forms have in common.
import calls
import text_search
import widgets/combobox { MultiSelect, Option }
import widgets/toasts
import ../editor

// What a form's submit buttons ask for.
pub type Next = close | another

// A label that sits beside another. The wrapper keeps its error message in the same column.
pub view Field(children: view()) {
  <div><label>children()</label></div>
}

pub view Buttons(is_new: Bool, on.delete) {
  <footer>
    if not is_new {
      <button type="button" class="ghost danger delete" on.click={on.delete()}>"Delete"</button>
    }
    <button type="button" on.click={editor.close()}>"Cancel"</button>
    <button class="primary" name="next" value="close">"Save"</button>
    if is_new {
      <button name="next" value="another">"Save and add another"</button>
    }
  </footer>
}

// Closes the form after a save, or opens a blank one of the same kind.
pub fn finish(next: Next, saved: Str) {
  if next == :another and editor.subject is some(subject) {
    editor.open(copy subject)
    toasts.show("Added {saved}.", kind: :success)
  } else {
    editor.close()
  }
}

pub fn finish_deleting(deleted: Str) {
  editor.close()
  toasts.show("Deleted {deleted}. Undo brings it back.")
}

// Cards and suggestions go by name, so two things of one kind can't share one.
pub fn check_name<K: Key + Copy>(name: Str, id: K?, names: Map<K, Text>) {
  if names.any((other, taken) => other != id and text_search.equals_no_case(taken, name)) {
    fail calls.invalid("That name is already in use.", field: "name")
  }
}

// A field for choosing several things by name.
pub view Picker<K: Key + Copy + Owned>(
  id: HtmlName,
  label: Str,
  hint: Str,
  names: Map<K, Text>,
  chosen: [K],
  on.change: List<K>,
) {
  var typed = ""
  live options = List.filled_by(names.size, i => Option { value: "{i}", label: names.value_at(i) })
  live matches = @options.filter(option => text_search.contains(option.label, @typed))

  // A name that's typed in full but never picked from the list would otherwise be lost unnoticed.
  fn accept_typed() {
    meant = names.keys().first_where(each => text_search.equals_no_case(names[each], @typed.trim()))
    if meant is some(each) and not chosen.has(each) { on.change(chosen + [each]) }
    @typed = ""
  }

  <div class="picker">
    <label for={id}>{label}</label>
    <MultiSelect
      id={id}
      chosen={chosen.filter_map(each => @options.get(try names.position(each)))}
      options={@matches}
      no_options="Nothing matches."
      on.blur={accept_typed()}
      on.search={@typed = value}
      on.change={on.change(value.filter_map(option => names.keys().get(try option.value.to_int())))}
    />
    <small>{hint}</small>
  </div>
}
