// What happens once a form has saved or deleted something.
import widgets/toasts
import ../editor

// What a form's submit buttons ask for.
pub type Next = close | another

// Closes the form after a save, or opens a blank one of the same kind.
pub fn finish(next: Next, saved: Str) {
  if next == :another and editor.subject is some(subject) {
    editor.open(copy subject)
    toasts.show("Added {saved}.", kind: :success)
  } else {
    editor.close()
  }
}

pub fn finish_deleting(deleted: Str) {
  editor.close()
  toasts.show("Deleted {deleted}. Undo brings it back.")
}
