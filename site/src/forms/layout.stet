// The markup that the forms have in common.
import ../editor

// A label that sits beside another. The wrapper keeps its error message in the same column.
pub view Field(children: view()) {
  <div><label>children()</label></div>
}

// The two Save buttons send a `Next`, which the form passes on to `finish`.
pub view Buttons(is_new: Bool, on.delete) {
  <footer>
    if not is_new {
      <button type="button" class="ghost danger delete" on.click={on.delete()}>"Delete"</button>
    }
    <button type="button" on.click={editor.close()}>"Cancel"</button>
    <button class="primary" name="next" value="close">"Save"</button>
    if is_new {
      <button name="next" value="another">"Save and add another"</button>
    }
  </footer>
}
