// Says so if some or all of the plan that the browser had saved couldn't be read.
import browser
import ../older_save
import ../workspace

pub view UnreadAlerts() {
  if workspace.is_unreadable or (older_save.is_unreadable and not workspace.is_saved) {
    <Alert>
      "The plan that was saved in this browser couldn't be read, so this is the example."
    </Alert>
  }
  if older_save.had_repeats {
    <Alert>
      "The plan that was saved in this browser listed some applications or traffic twice. "
      "Only the first of each was kept, so check the Traffic tab."
    </Alert>
  }
}

// The next change is saved in place of what couldn't be read, so this offers a copy of that.
view Alert(children: view()) {
  <div class="alert warning unread" role="alert">
    <p>children()</p>
    <button class="small" on.click={download()}>"Download what was saved"</button>
  </div>
}

fn download() {
  text = if workspace.is_unreadable { workspace.saved_text() } else { older_save.text }
  Files.download(File([text else ""], "migration-plan-as-saved.json"))
}
