import icons { Icon }
import ../editor
import ../workspace

pub view AddButtons() {
  <div class="row add-buttons">
    <button class="small" aria-label="Add server" on.click={editor.open(:server(none))}>
      <Icon name={icons.plus}/>"Server"
    </button>
    <button class="small" aria-label="Add application" on.click={editor.open(:app(none))}>
      <Icon name={icons.plus}/>"Application"
    </button>
    <button
      class="small"
      aria-label="Add traffic"
      disabled={workspace.plan.apps.size < 2}
      on.click={editor.open(:link(none))}
    >
      <Icon name={icons.plus}/>"Traffic"
    </button>
  </div>
}
