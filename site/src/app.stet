// Plans the move of applications from old servers to new hosting, a quarter at a time.
import widgets/dialog
import widgets/shortcuts { Command }
import widgets/toasts
import widgets/tooltips
import ./forms/open_form { OpenForm }
import ./moving
import ./views/guide { Method }
import ./views/sections { Sections }
import ./views/summary { Summary }
import ./views/top_bar { TopBar }
import ./workspace

type Shortcut = undo | redo

const commands = [
  Command { id: Shortcut.undo, label: "Undo", keys: "mod+z" },
  Command { id: Shortcut.redo, label: "Redo", keys: "mod+shift+z" },
  Command { id: Shortcut.redo, label: "Redo", keys: "mod+y" },
]

var listener = shortcuts.Listener()

fn hear(key: KeyEvent) {
  if moving.carried is not none { return }
  shortcut = @listener.press(key, commands) else return
  match shortcut {
    :undo => workspace.undo()
    :redo => workspace.redo()
  }
}

view Page() {
  <div on.keydown={hear(event)}>
    <TopBar/>
    <main class="page">
      if workspace.is_damaged {
        <p class="alert warning" role="alert">
          "The plan that was saved in this browser couldn't be read, so this is the example."
        </p>
      }
      if workspace.had_repeats {
        <p class="alert warning" role="alert">
          "The plan that was saved in this browser listed some applications or traffic twice. "
          "Only the first of each was kept, so check the Traffic tab."
        </p>
      }
      <Summary/>
      <Sections/>
      <Method/>
    </main>
    <OpenForm/>
    <dialog.ConfirmDialog/>
    <toasts.ToastList/>
    <tooltips.Tooltips/>
  </div>
}
