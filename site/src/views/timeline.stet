// A bar for each old server, which drains as its applications leave and ends when it's switched
// off.
import icons { Icon }
import ../editor
import ../moving
import ../rules/calendar { date_name, month_name }
import ../rules/estate { Server, ServerId }
import ../rules/lifetime { Lifetime, Stretch, is_taken_as_ended, lifetime_of }
import ../workspace
import ./axis { YearLabels, YearLines, marks, percent, percent_to }
import ./server_tag { ServerTag }
import ./words { money, taken_as_ended }

pub view Timeline() {
  <section class="panel">
    <header>
      <h2>"When each server can be switched off"</h2>
      <ul class="legend">
        <li><i class="in-use"></i>"In use"</li>
        <li><i class="vacated"></i>"Vacated, but paid for"</li>
        <li><i class="renewal-key"></i>"Contract renews"</li>
      </ul>
    </header>
    if moving.shown.servers.is_empty() {
      <p class="muted">"Add a server to see when it can be switched off."</p>
    } else {
      <div>
        <div class="lane axis"><YearLabels/></div>
        for id, server in moving.shown.servers key id { <Lane id={id} server={server}/> }
      </div>
    }
  </section>
}

view Lane(id: ServerId, server: Server) {
  live life = lifetime_of(moving.shown, server)
  live renewals = marks("renewal-{Int(id)}", @life.renewals.size)

  <div class="lane server">
    <div class="label">
      <button class="plain" aria-label="Edit {server.name}" on.click={editor.open(:server(id))}>
        <ServerTag id={id}/>
      </button>
      <small>"{money(server.cost)}/mo"</small>
    </div>
    <div class="track">
      <YearLines/>
      if is_taken_as_ended(moving.shown, server, workspace.today) {
        <p class="warning taken-as-ended">{taken_as_ended}</p>
      }
      for stretch in @life.stretches { <Bar stretch={stretch} apps={server.apps.size}/> }
      for i, month in @life.renewals key month {
        words = "Renews on {date_name(server.contract.date_in(month))}"
        <i
          class="renewal"
          id={@renewals.id(i)}
          style.left="{percent_to(month)}%"
          role="img"
          aria-label={words}
          data-tip={words}
          tabindex={@renewals.tabindex(i)}
          on.keydown={@renewals.press(i, event)}
        ></i>
      }
    </div>
    if @life.off is some(month) {
      <p class="fate off">
        <Icon name={icons.power}/>" {date_name(server.contract.date_in(month))}"
      </p>
    } else {
      <p class="fate on">"Never emptied"</p>
    }
  </div>
}

view Bar(stretch: Stretch, apps: Int) {
  <div
    class="stretch vacated"
    style.left="{percent_to(stretch.from)}%"
    style.width="{percent(stretch.months)}%"
    data-tip="{stretch.remaining} of {apps} still on it from {month_name(stretch.from)}"
  >
    <div class="in-use" style.height="{stretch.remaining * 100 / max(apps, 1)}%"></div>
  </div>
}
