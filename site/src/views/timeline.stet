// A bar for each old server, which drains as its applications leave and ends when it's switched
// off.
import icons { Icon }
import ../device_date
import ../editor
import ../moving
import ../rules/calendar { date_name, month_name, month_of }
import ../rules/estate { Server, ServerId }
import ../rules/lifetime { Lifetime, Stretch, is_taken_as_ended, lifetime_of, taken_as_ended }
import ./axis { YearLabels, YearLines, marks, percent, percent_to }
import ./server_tag { ServerTag }
import ./words { money }

pub view Timeline() {
  <section class="panel">
    <header>
      <h2>"When each server can be switched off"</h2>
      <ul class="legend">
        <li><i class="in-use"></i>"In use"</li>
        <li><i class="fallback"></i>"Fallback"</li>
        <li><i class="vacated"></i>"Vacated, but paid for"</li>
        <li><i class="renewal-key"></i>"Contract renews"</li>
        <li><i class="notice-key"></i>"Notice day"</li>
      </ul>
    </header>
    if moving.shown.servers.is_empty() {
      <p class="muted">"Add a server to see when it can be switched off."</p>
    } else {
      <div>
        <div class="lane axis"><YearLabels/></div>
        for id, server in moving.shown.servers key id { <Lane id={id} server={server}/> }
      </div>
    }
  </section>
}

view Lane(id: ServerId, server: Server) {
  live life = lifetime_of(moving.shown, server)
  live days = marks("day-{Int(id)}", @life.marks.size)

  <div class="lane server">
    <div class="label">
      <button class="plain" aria-label="Edit {server.name}" on.click={editor.open(:server(id))}>
        <ServerTag id={id}/>
      </button>
      <small>"{money(server.cost)}/mo"</small>
    </div>
    <div class="track">
      <YearLines/>
      if is_taken_as_ended(moving.shown, server, device_date.today) {
        <p class="warning taken-as-ended">{taken_as_ended}</p>
      }
      for stretch in @life.stretches { <Bar stretch={stretch} apps={server.apps.size}/> }
      for i, mark in @life.marks key i {
        words = match mark.kind {
          :renewal => "Renews on {date_name(mark.date)}"
          :notice => "Give notice by {date_name(mark.date)}"
        }

        <i
          class.renewal={mark.kind == :renewal}
          class.notice-day={mark.kind == :notice}
          id={@days.id(i)}
          style.left="{percent_to(month_of(mark.date))}%"
          role="img"
          aria-label={words}
          data-tip={words}
          tabindex={@days.tabindex(i)}
          on.keydown={@days.press(i, event)}
        ></i>
      }
    </div>
    <div class="outcome">
      if @life.off is some(off) and @life.notice_day is some(notice_day) {
        <p class="fate off"><Icon name={icons.power}/>" {date_name(off.date)}"</p>
        // The notice day may be outside the budget, where it can't be marked.
        <small>"Notice by {date_name(notice_day)}"</small>
      } else {
        <p class="fate on">"Never emptied"</p>
      }
    </div>
  </div>
}

view Bar(stretch: Stretch, apps: Int) {
  live remaining = stretch.in_use + stretch.in_fallback
  live kept = if stretch.in_fallback > 0 { ", {stretch.in_fallback} as a fallback" } else { "" }

  <div
    class="stretch vacated"
    style.left="{percent_to(stretch.from)}%"
    style.width="{percent(stretch.months)}%"
    data-tip="{@remaining} of {apps} still on it from {month_name(stretch.from)}{@kept}"
  >
    <div class="fallback" style.height="{stretch.in_fallback * 100 / max(apps, 1)}%"></div>
    <div class="in-use" style.height="{stretch.in_use * 100 / max(apps, 1)}%"></div>
  </div>
}
