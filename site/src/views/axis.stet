// The months of the budget, which the timeline and the chart both run along.
import widgets/list_keys
import ../moving

// How much of the axis's width this many months take up.
pub fn percent(months: Int) -> F64 { F64(months) * 100.0 / F64(moving.shown.settings.years * 12) }

pub fn percent_to(month: Int) -> F64 { percent(month - moving.shown.settings.start) }

live new_years = moving.shown.settings.months().filter(month => month % 12 == 0)

// A line at the start of each year.
pub view YearLines() {
  for month in @new_years key month { <i class="year-line" style.left="{percent_to(month)}%"></i> }
}

pub view YearLabels() {
  <div class="years" aria-hidden="true">
    for month in @new_years key month {
      <span style.left="{percent_to(month)}%">"{month / 12}"</span>
    }
  </div>
}

// A row of marks along the axis. Tab stops at one of them, and the arrow keys go to the others.
pub helper marks(name: HtmlName, count: Size) {
  var position: Size = 0
  live current: Size = if @position < count { @position } else { 0 }

  pub fn id(index: Int) -> HtmlName { "{name}-{index}" }

  pub fn tabindex(index: Int) -> Int {
    if index == @current { 0 } else { -1 }
  }

  pub fn press(from: Size, key: KeyEvent) {
    if key.alt or key.ctrl or key.meta { return }
    move = list_keys.move_for(key.key, :row) else return
    key.prevent_default()
    @position = list_keys.item_after(move, from, count, :stop, _ => true) else return
    Window.focus(id(@position))
  }
}
