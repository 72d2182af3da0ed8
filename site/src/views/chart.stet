// The bill for each month, stacked by kind, against what it would be if nothing moved.
import ../moving
import ../rules/bills { Bill }
import ../rules/calendar { month_name }
import ../rules/scale { grid_step }
import ./axis { YearLabels, marks }
import ./words { money, short_money }

live totals = moving.forecast.bills.map(bill => bill.total())
live step = grid_step((@totals + moving.forecast.staying).max() else 0)

fn height(amount: Int) -> F64 { F64(amount) * 100.0 / F64(@step * 4) }

pub view Chart() {
  live forecast = moving.forecast
  live months = marks("month", @forecast.bills.size)

  <section class="panel">
    <header>
      <h2>"The monthly bill"</h2>
      <ul class="legend">
        <li><i class="old"></i>"Old hosting"</li>
        <li><i class="new"></i>"New hosting"</li>
        <li><i class="traffic"></i>"Crossing traffic"</li>
        <li><i class="moves"></i>"Moves"</li>
        <li><i class="staying-key"></i>"Staying put"</li>
      </ul>
    </header>
    <div class="chart">
      <div class="plot" role="group" aria-label="The monthly bill. The arrow keys go by month.">
        for line in 0..=4 {
          <div class="grid-line" aria-hidden="true" style.bottom="{line * 25}%">
            <span>{short_money(line * @step)}</span>
          </div>
        }
        for i, bill in @forecast.bills key i {
          <Month months={@months} index={i} bill={bill} staying={@forecast.staying[i]}/>
        }
      </div>
      <dl class="notes">
        <dt>"Highest month"</dt>
        <dd>{money(@totals.max() else 0)}</dd>
        <dt>"Final month"</dt>
        <dd>{money(@totals.last() else 0)}</dd>
      </dl>
      <YearLabels/>
    </div>
  </section>
}

view Month(months: marks, index: Size, bill: Bill, staying: Int) {
  live figures = describe(moving.forecast.start + index, bill)

  <div
    class="month"
    id={months.id(index)}
    role="img"
    aria-label={@figures}
    data-tip={@figures}
    tabindex={months.tabindex(index)}
    on.keydown={months.press(index, event)}
  >
    <i class="new" style.height="{height(bill.new_hosting)}%"></i>
    <i class="old" style.height="{height(bill.old_hosting)}%"></i>
    <i class="traffic" style.height="{height(bill.traffic)}%"></i>
    <i class="moves" style.height="{height(bill.moves)}%"></i>
    <i class="staying" style.bottom="{height(staying)}%"></i>
  </div>
}

fn describe(month: Int, bill: Bill) -> Text {
  hosting = "{money(bill.old_hosting)} old, {money(bill.new_hosting)} new"
  parts = "{hosting}, {money(bill.traffic)} traffic, {money(bill.moves)} moves"
  "{month_name(month)}: {money(bill.total())} ({parts})"
}
