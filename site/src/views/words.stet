// How amounts and waves are written, in the open plan's currency and calendar.
import locale
import ../rules/calendar { quarter_name }
import ../rules/estate { Wave }
import ../workspace

pub fn money(amount: Int) -> Text {
  locale.money(amount, workspace.plan.settings.currency.code, decimals: 0)
}

pub fn wave_name(wave: Wave?) -> Text {
  quarter_name(workspace.plan.settings.month_of_wave(wave else return "Not scheduled"))
}

// A change in cost, which always has its sign.
pub fn money_change(amount: Int) -> Text {
  if amount < 0 { "−{money(-amount)}" } else { "+{money(amount)}" }
}

// An amount that's rounded for a chart's axis, such as $30K.
pub fn short_money(amount: Int) -> Text {
  locale.money(amount, workspace.plan.settings.currency.code, compact: true)
}

pub fn gigabyte_price() -> Text {
  settings = workspace.plan.settings
  decimals = if settings.gigabyte_price.units % 100 == 0 { 2 } else { 4 }
  locale.money(settings.gigabyte_price, settings.currency.code, decimals: decimals)
}
