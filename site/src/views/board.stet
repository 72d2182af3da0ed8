// The board, with a column for each wave.
import icons { Icon }
import extra/sortable
import ../device_date
import ../moving
import ../rules/calendar { date_name }
import ../rules/estate { Wave }
import ../rules/switch_offs { switch_offs }
import ../rules/waves { wave_load }
import ../workspace
import ./card { CardFace }
import ./words { money, money_change, wave_name }

pub view Board() {
  <div class="board">
    for index, wave in moving.waves key index { <Column index={index} wave={wave}/> }
  </div>
}

view Column(index: Size, wave: Wave?) {
  <section class="column" class.backlog={wave is none} id="column-{index}">
    <header>
      <h3>{wave_name(wave)}</h3>
      if workspace.plan.settings.has_begun(wave, device_date.today) { <p class="begun">"Begun"</p> }
      <Load wave={wave}/>
      if moving.prices.get(index) is some(price) {
        <p class="drop-price" class.cheaper={price < 0} class.dearer={price > 0}>
          if price == 0 { "No change" } else { {money_change(price)} }
        </p>
      } else if wave is some(number) {
        <p class="caption">
          <b>{money(moving.forecast.quarter(number).total())}</b>" this quarter"
        </p>
      } else {
        <p class="caption">"Staying on old servers"</p>
      }
    </header>
    <sortable.Column board={moving.board} index={index} label={wave_name(wave)} class="cards">
      view row(card) { <CardFace card={card}/> }
    </sortable.Column>
    <footer>
      if wave is some(number) { <Endings wave={number}/> }
    </footer>
  </section>
}

view Load(wave: Wave?) {
  live load = wave_load(moving.shown, wave)
  live limit = moving.shown.settings.wave_size

  if wave is none {
    <p class="load">"{@load}"</p>
  } else if @load > @limit {
    <p
      class="load overfull"
      data-tip="That's more than the {@limit} that the team can move in a wave."
    >
      <Icon name={icons.triangle_alert}/>
      "{@load} of {@limit}"
    </p>
  } else {
    <p class="load" data-tip="The team can move {@limit} in a wave.">"{@load} of {@limit}"</p>
  }
}

// The servers that are switched off during a wave's quarter.
view Endings(wave: Wave) {
  live first = moving.shown.settings.month_of_wave(wave)
  live offs = switch_offs(moving.shown).filter(off => off.is_in_quarter(@first))
  live dates = @offs.map(off => "{off.name} is switched off on {date_name(off.date)}.")

  if not @offs.is_empty() {
    <p class="ending" data-tip={@dates.join(" ")}>
      <Icon name={icons.power}/>
      if @offs is [only] { " {only.name} goes off" } else { " {@offs.size} servers go off" }
    </p>
  }
}
