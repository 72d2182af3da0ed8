// Plans the move of applications from old servers to new hosting, a quarter at a time.
import widgets/dialog
import widgets/shortcuts { Command }
import widgets/toasts
import widgets/tooltips
import ./documents
import ./forms/open_form { OpenForm }
import ./moving
import ./views/guide { Method }
import ./views/sections { Sections }
import ./views/summary { Summary }
import ./views/top_bar { TopBar }
import ./workspace

type Shortcut = undo | redo

const commands = [
  Command { id: Shortcut.undo, label: "Undo", keys: "mod+z" },
  Command { id: Shortcut.redo, label: "Redo", keys: "mod+shift+z" },
  Command { id: Shortcut.redo, label: "Redo", keys: "mod+y" },
]

var listener = shortcuts.Listener()

fn hear(key: KeyEvent) {
  if moving.carried is not none { return }
  shortcut = @listener.press(key, commands) else return
  match shortcut {
    :undo => workspace.undo()
    :redo => workspace.redo()
  }
}

view Page() {
  <div on.keydown={hear(event)}>
    <TopBar/>
    <main class="page">
      if workspace.is_damaged {
        <UnreadNotice>
          "The plan that was saved in this browser couldn't be read, so this is the example."
        </UnreadNotice>
      }
      if workspace.had_repeats {
        <UnreadNotice>
          "The plan that was saved in this browser listed some applications or traffic twice. "
          "Only the first of each was kept, so check the Traffic tab."
        </UnreadNotice>
      }
      <Summary/>
      <Sections/>
      <Method/>
    </main>
    <OpenForm/>
    <dialog.ConfirmDialog/>
    <toasts.ToastList/>
    <tooltips.Tooltips/>
  </div>
}

// The next change is saved in place of what couldn't be read, so this offers a copy of that.
view UnreadNotice(children: view()) {
  <div class="alert warning unread" role="alert">
    <p>children()</p>
    <button class="small" on.click={documents.download_unread()}>"Download what was saved"</button>
  </div>
}
