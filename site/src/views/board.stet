// The board, with a column for each wave.
import extra/sortable
import ../rules/cards { Card, all_cards, columns, wave_load }
import ../rules/estate { AppId, Wave }
import ../workspace
import ./card { CardFace }
import ./words { wave_name }

live waves = columns(workspace.plan)
live cards = all_cards(workspace.plan)
live lists = @waves.map(wave => @cards.filter(card => card.wave == wave))
live board = sortable.board(@lists, card => card.id, card => card.title, on.move: drop(value))

fn drop(move: sortable.Move<AppId>) {
  wave = @waves[move.to.list]
  workspace.change(plan => {
    plan.move(move.id, wave)
    plan.put_before(move.id, move.before)
  })
}

pub view Board() {
  <div class="board">
    for index, wave in @waves key index { <Column index={index} wave={wave}/> }
  </div>
}

view Column(index: Size, wave: Wave?) {
  live load = wave_load(workspace.plan, wave)
  live limit = workspace.plan.settings.wave_size
  live is_overfull = wave is not none and @load > @limit

  <section class="column" class.backlog={wave is none} id="column-{index}">
    <header>
      <h3>{wave_name(wave)}</h3>
      <p class="load" class.overfull={@is_overfull}>
        if wave is none {
          {@load.with_noun("application", "applications")}
        } else {
          "Wave {index} · {@load} of {@limit}"
          if @is_overfull { ", too many" }
        }
      </p>
    </header>
    <sortable.Column board={@board} index={index} label={wave_name(wave)} class="cards">
      view row(card) { <CardFace card={card}/> }
    </sortable.Column>
  </section>
}
