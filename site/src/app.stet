// Plans the move of applications from old servers to new hosting, a quarter at a time.
import widgets/dialog
import widgets/shortcuts { Command }
import widgets/toasts
import widgets/tooltips
import ./forms/open_form { OpenForm }
import ./moving
import ./views/guide { Method }
import ./views/sections { Sections }
import ./views/summary { Summary }
import ./views/top_bar { TopBar }
import ./views/unread_alerts { UnreadAlerts }
import ./workspace

type Shortcut = undo | redo

const commands = [
  Command { id: Shortcut.undo, label: "Undo", keys: "mod+z" },
  Command { id: Shortcut.redo, label: "Redo", keys: "mod+shift+z" },
  Command { id: Shortcut.redo, label: "Redo", keys: "mod+y" },
]

var listener = shortcuts.Listener()

fn hear(key: KeyEvent) {
  if moving.carried is not none { return }
  shortcut = @listener.press(key, commands) else return
  match shortcut {
    :undo => workspace.undo()
    :redo => workspace.redo()
  }
}

view Page() {
  <div on.keydown={hear(event)}>
    <TopBar/>
    <main class="page">
      <UnreadAlerts/>
      <Summary/>
      <Sections/>
      <Method/>
    </main>
    <OpenForm/>
    <dialog.ConfirmDialog/>
    <toasts.ToastList/>
    <tooltips.Tooltips/>
  </div>
}
