// The bar along the top, with the plan's title and what can be done to the plan as a whole.
import icons { Icon }
import ../editor
import ../workspace

pub view TopBar() {
  <header class="top-bar dark">
    <h1><Icon name={icons.waves}/><span>"Server Move Waves"</span></h1>
    <p class="title">{workspace.plan.settings.title}</p>
    <div class="tools">
      <button
        class="ghost icon"
        aria-label="Undo"
        data-tip="Undo"
        disabled={not workspace.can_undo}
        on.click={workspace.undo()}
      >
        <Icon name={icons.undo_2}/>
      </button>
      <button
        class="ghost icon"
        aria-label="Redo"
        data-tip="Redo"
        disabled={not workspace.can_redo}
        on.click={workspace.redo()}
      >
        <Icon name={icons.redo_2}/>
      </button>
      <button class="ghost" aria-label="Settings" on.click={editor.open(:settings)}>
        <Icon name={icons.settings}/>
        <span class="wide-only">"Settings"</span>
      </button>
    </div>
  </header>
}
