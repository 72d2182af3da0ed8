// The tabs that the page is divided into.
import widgets/tabs
import ../workspace
import ./add_buttons { AddButtons }
import ./budget_table { BudgetTable }
import ./inventory { AppTable, LinkTable, ServerTable }
import ./notice_table { NoticeTable }
import ./overview { Overview }

table Section | label: Str {
  board       | "Board"
  servers     | "Servers"
  apps        | "Applications"
  traffic     | "Traffic"
  budget      | "Budget"
  notices     | "Notices"
}

pub view Sections() {
  var shown = Section.board

  <div class="tab-row">
    <tabs.Tabs
      id="sections"
      aria-label="Sections"
      items={Section.all}
      selected={@shown}
      on.select={@shown = value}
    >
      view label(section) { {section.label} }
    </tabs.Tabs>
    if @shown == :board and not workspace.plan.apps.is_empty() {
      <p class="hint">
        "Drag a card to see what each quarter would cost. Click its name to edit it."
      </p>
    }
    <AddButtons/>
  </div>
  <tabs.Panel id="sections" class="tab-panel">
    match @shown {
      :board => <Overview/>
      :servers => <ServerTable/>
      :apps => <AppTable/>
      :traffic => <LinkTable/>
      :budget => <BudgetTable/>
      :notices => <NoticeTable/>
    }
  </tabs.Panel>
}
