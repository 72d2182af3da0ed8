// The figures at the top of the page.
import ../moving
import ../rules/calendar { date_name, month_name }
import ../rules/switch_offs { switch_offs }
import ./words { money }

pub view Summary() {
  live sum = moving.forecast.sum

  // No figure is longer than the total.
  <dl class="summary" style.--figure-length={money(@sum.total()).char_count()}>
    <div class="total" id="total">
      <dt>"Total over {moving.shown.settings.years} years"</dt>
      <dd>{money(@sum.total())}</dd>
      <dd><Verdict/></dd>
    </div>
    <Part
      id="old-hosting"
      label="Old hosting"
      amount={@sum.old_hosting}
      note="Until contracts end"
    />
    <Part id="new-hosting" label="New hosting" amount={@sum.new_hosting} note="From each move on"/>
    <Part id="traffic" label="Crossing traffic" amount={@sum.traffic} note="Between old and new"/>
    <Part id="moves" label="Moves" amount={@sum.moves} note="Paid once each"/>
    <div
      class="apart"
      id="overlap"
      data-tip="The part of the total that goes on crossing traffic, and on old servers' room for applications that have already moved."
    >
      <dt>"Running in two places"</dt>
      <dd>{money(@sum.overlap())}</dd>
      <dd>"Part of the total"</dd>
    </div>
    <ServersOff/>
  </dl>
}

view Verdict() {
  live saving = moving.forecast.saving()

  if @saving > 0 {
    <b class="success">"{money(@saving)} less"</b>
    " than staying put"
    if moving.forecast.payback() is some(month) {
      ", " <span class="date">"ahead from {month_name(month)}"</span>
    }
  } else if @saving < 0 {
    <b class="danger">"{money(-@saving)} more"</b>
    " than staying put"
  } else {
    "The same as staying put"
  }
}

view Part(label: Str, amount: Int, note: Str, ...div) {
  <div class="part" ...>
    <dt>{label}</dt>
    <dd>{money(amount)}</dd>
    <dd>{note}</dd>
  </div>
}

view ServersOff() {
  live offs = switch_offs(moving.shown)
  live servers = moving.shown.servers.size

  <div id="servers-off">
    <dt>"Servers switched off"</dt>
    <dd>"{@offs.size} of {@servers}"</dd>
    <dd>
      if @offs.size < @servers {
        <b class="danger">"{@servers - @offs.size} never emptied"</b>
      } else if @offs.last() is some(last) {
        "The last on " <span class="date">{date_name(last.date)}</span>
      } else {
        "No servers yet"
      }
    </dd>
  </div>
}
