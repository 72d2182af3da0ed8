// The cards on the board, and the one that's being carried. While one is, the page shows the plan
// as it would be after the drop.
import extra/sortable
import ./rules/cards { all_cards }
import ./rules/estate { AppId }
import ./rules/forecast { forecast_of, price_moves }
import ./rules/plan { Plan }
import ./rules/waves { columns }
import ./workspace

pub live waves = columns(workspace.plan)
live cards = all_cards(workspace.plan)
live lists = @waves.map(wave => @cards.filter(card => card.wave == wave))
pub live board = sortable.board(@lists, card => card.id, card => card.title, on.move: drop(value))

pub live carried: AppId? = @board.planned?.id
pub live target: Size? = @board.planned?.to.list

pub live shown: Plan = preview()
pub live forecast = forecast_of(@shown)

// What it would add to the total to drop the carried card in each column.
pub live prices: List<Int> = if @carried is some(id) {
  price_moves(workspace.plan, id, @waves) catch _ { [] }
} else {
  []
}

fn preview() -> Plan {
  var plan = copy workspace.plan
  if @carried is some(id) and @target is some(column) {
    // Another tab may have just deleted the card, which leaves nothing to show.
    plan.move(id, @waves[column]) catch _ {}
  }

  plan
}

fn drop(move: sortable.Move<AppId>) {
  wave = @waves[move.to.list]
  workspace.change(plan => {
    plan.move(move.id, wave)
    plan.put_before(move.id, move.before)
  })
}
