// A field for choosing several things by name.
import calls
import text_search
import widgets/combobox { MultiSelect, Option }
import ../rules/choice { Choice }
import ../rules/names { spells_out }

// All that a picker holds. Text in it that names nothing stops the form, since it would be lost.
pub fn read_picker<K: Key + Copy + Owned>(
  id: Str,
  choice: Choice<K>,
  names: Map<K, Text>,
) -> List<K> {
  choice.resolve(names) else fail calls.invalid(
    "“{choice.typed.trim()}” hasn't been added. Pick from the list, or clear it.",
    field: id,
  )
}

// MultiSelect's Enter takes the first option, and it has no mode in which none is active. So this
// one, which is hidden, goes first whenever Enter should add nothing.
const nothing = Option { value: "", label: "nothing" }

// MultiSelect keeps to itself whether its list is open. So the picker listens for the events that
// open and close it, and this table has to mirror what MultiSelect does on each.
table ListEvent | leaves_list_open: Bool {
  typing        | true
  click         | true
  arrow         | true
  pick          | false
  escape        | false
  blur          | false
}

// The form that has this field reads it with `read_picker`.
// Nothing may change as it's left, or Save could move from under the click that left it.
// `own_names` are those of the thing that the form is about, if it's of the kind that's listed.
pub view Picker<K: Key + Copy + Owned>(
  id: HtmlName,
  label: Str,
  hint: Str,
  names: Map<K, Text>,
  edit choice: Choice<K>,
  own_names: [Text] = [],
  on.change,
) {
  live options = List.filled_by(names.size, i => Option { value: "{i}", label: names.value_at(i) })
  live chips = @choice.picked.filter_map(each => @options.get(try names.position(each)))

  // Enter takes the first of these, so a name that's typed in full goes before those that have it.
  live matches = @options
    .filter(option => text_search.contains(option.label, @choice.typed.trim()))
    .filter(option => not @chips.has(option))
    .sorted_by(option => not spells_out(@choice.typed, option.label))

  var is_list_open = false

  // A closed list starts with a name, so that the arrow that opens it reaches one.
  live starts_with_nothing =
    @is_list_open and not @matches.is_empty() and not @choice.is_seeking(names, own_names)

  fn mirror(heard: ListEvent) { @is_list_open = heard.leaves_list_open }

  fn pick(chosen: [Option]) {
    if chosen.size > @chips.size { mirror(:pick) }
    if chosen.has(nothing) { return }
    @choice.picked = chosen.filter_map(option => names.keys().get(try option.value.to_int()))
    on.change()
  }

  fn search(typed: Str) {
    mirror(:typing)
    if typed == @choice.typed { return }
    @choice.typed = typed
    on.change()
  }

  // The form puts a message for this name in the fieldset.
  <fieldset class="picker" name={id}>
    <label for={id}>{label}</label>
    <MultiSelect
      id={id}
      chosen={@chips}
      options={if @starts_with_nothing { [nothing] + @matches } else { @matches }}
      no_options={if @choice.resolve(names) is none { "Nothing matches." } else { "" }}
      on.search={search(value)}
      on.change={pick(value)}
      on.click={mirror(:click)}
      on.keydown={if event.key is "ArrowDown" | "ArrowUp" { mirror(:arrow) }}
      on.keydown.escape={mirror(:escape)}
      on.blur={mirror(:blur)}
    >
      view row(option) {
        <span class.nothing={option == nothing}>{option.label}</span>
      }
    </MultiSelect>
    <small>{hint}</small>
  </fieldset>
}
