// The applications that keep a server alive after the rest have left.
import locale
import ../rules/calendar { Month, date_name, first_day, quarter_name }
import ../rules/stragglers { Stragglers }
import ../workspace
import ./server_tag { ServerTag }
import ./words { money }

pub view StragglerList() {
  <section class="panel" id="stragglers">
    <h2>"Stragglers"</h2>
    if workspace.stragglers.is_empty() {
      <p class="muted">"In this budget, no server is kept on for its last few applications."</p>
    } else {
      <ul class="findings">
        for found in workspace.stragglers { <Finding found={found}/> }
      </ul>
    }
  </section>
}

view Finding(found: Stragglers) {
  live plan = workspace.plan
  live names = locale.list(found.apps.map(id => @plan.name_of(id)))
  live is_for_good = found.apps.any(id => @plan.wave_of(id) is none)

  <li>
    <p>
      <b>{@names}</b>
      if found.apps.size == 1 { " keeps " } else { " keep " }
      <ServerTag id={found.server}/>
      if @is_for_good { " on for good" } else { " on longer" }
    </p>
    <b class="amount danger">{money(found.cost)}</b>
    <small>
      "The rest leave by {leaving_name(found.others_gone)}. "
      "This adds {found.months.with_noun("month", "months")} of its bills."
    </small>
  </li>
}

// A fallback can end partway through a quarter.
fn leaving_name(month: Month) -> Text {
  if month % 3 == 0 { quarter_name(month) } else { date_name(first_day(month)) }
}
