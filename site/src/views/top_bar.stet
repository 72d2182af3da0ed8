// The bar along the top, with the plan's title and what can be done to the plan as a whole.
import icons { Icon }
import uploads
import widgets/menus { Menu, MenuItem }
import ../documents
import ../editor
import ../workspace

pub view TopBar() {
  <header class="top-bar dark">
    <h1><Icon name={icons.waves}/><span>"Server Move Waves"</span></h1>
    <p class="title">{workspace.plan.settings.title}</p>
    <div class="tools">
      <button
        class="ghost icon"
        aria-label="Undo"
        data-tip="Undo"
        disabled={not workspace.can_undo}
        on.click={workspace.undo()}
      >
        <Icon name={icons.undo_2}/>
      </button>
      <button
        class="ghost icon"
        aria-label="Redo"
        data-tip="Redo"
        disabled={not workspace.can_redo}
        on.click={workspace.redo()}
      >
        <Icon name={icons.redo_2}/>
      </button>
      <button class="ghost" aria-label="New plan" on.click={documents.start_blank()}>
        <Icon name={icons.file_plus}/><span class="wide-only">"New plan"</span>
      </button>
      <uploads.FileButton
        class="ghost"
        aria-label="Open"
        accept=".json"
        multiple={false}
        on.files={for file in value { documents.open(file) }}
      >
        <Icon name={icons.folder_open}/><span class="wide-only">"Open"</span>
      </uploads.FileButton>
      <button class="ghost" aria-label="Download" on.click={documents.download()}>
        <Icon name={icons.download}/><span class="wide-only">"Download"</span>
      </button>
      <button class="ghost" aria-label="Settings" on.click={editor.open(:settings)}>
        <Icon name={icons.settings}/><span class="wide-only">"Settings"</span>
      </button>
      <MoreMenu/>
    </div>
  </header>
}

view MoreMenu() {
  live has_pins = workspace.plan.apps.any((_, app) => app.is_pinned)

  <Menu class="ghost icon" aria-label="More">
    view label() { <Icon name={icons.ellipsis}/> }
    <MenuItem on.click={workspace.change(plan => plan.clear_unheld_waves())}>
      if @has_pins { "Unschedule all but the pinned" } else { "Unschedule every card" }
    </MenuItem>
    <MenuItem on.click={documents.load_example()}>"Load the example"</MenuItem>
    <MenuItem on.click={Window.print()}>"Print"</MenuItem>
  </Menu>
}
