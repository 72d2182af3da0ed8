// The plan that's open. It's saved in the browser at each change, and each change can be undone.
import storage
import extra/undo { History }
import widgets/toasts
import ./device_date
import ./editor
import ./older_save
import ./rules/example { example }
import ./rules/plan { Plan, Refusal }
import ./rules/stragglers { find_stragglers }

// The example mustn't shift under someone who has it open when a quarter begins.
var example_start = device_date.next_quarter

var history = History<Plan>.new(max_steps: 200)

// This is the one area that loses nothing if the browser is killed.
live saved = storage.slot(
  "plan",
  older_save.plan else example(@example_start),
  area: :unsent,
  on.outside_change: catch_up(),
)

pub live plan = @saved.value
pub live is_empty = @plan.apps.is_empty() and @plan.servers.is_empty()
pub live is_saved = @saved.found is not none
pub live is_unreadable = @saved.is_unreadable
pub live can_undo = @history.can_undo()
pub live can_redo = @history.can_redo()
pub live stragglers = find_stragglers(@plan)

// What's saved, even if it can't be read as a plan.
pub fn saved_text() -> Text? { Storage.get(:unsent, "plan") }

// Another tab has changed the plan. Undo would erase its change, and so might a form that edits.
fn catch_up() {
  @history.clear()
  subject = editor.subject else return
  if subject.is_new() {
    toasts.show("The plan was changed in another tab, so check this form.", kind: :warning)
  } else {
    editor.close()
    toasts.show("The plan was changed in another tab, so the form was closed.", kind: :warning)
  }
}

// Makes a change as one step. If it's refused partway, none of it is made.
pub fn change(make: pure fn(edit Plan) fails Refusal) {
  before = @saved.change(current => {
    var changed = copy current
    make(edit changed)
    replace(edit current, changed)
  })

  if before != @plan { @history.record(before) }
}

pub fn undo() {
  @saved.read_again()
  var restored = copy @plan
  if @history.undo(edit restored) { @saved.set(restored) }
}

pub fn redo() {
  @saved.read_again()
  var restored = copy @plan
  if @history.redo(edit restored) { @saved.set(restored) }
}
