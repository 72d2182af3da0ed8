// Draws whichever form is open.
import widgets/dialog
import ../editor
import ./app_form { AppForm }
import ./link_form { LinkForm }
import ./server_form { ServerForm }
import ./settings_form { SettingsForm }

pub view OpenForm() {
  subject = editor.subject else return

  // A stray click outside this kind of dialog doesn't throw away what has been typed.
  <dialog.AlertDialog
    class="editor"
    aria-labelledby="form-title"
    key={editor.times_opened}
    on.close={editor.close()}
  >
    match subject {
      :app(id) => <AppForm id={id}/>
      :server(id) => <ServerForm id={id}/>
      :link(id) => <LinkForm id={id}/>
      :settings => <SettingsForm/>
    }
  </dialog.AlertDialog>
}
