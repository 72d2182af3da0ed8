// The budget by quarter, as a table and as a file for a spreadsheet.
import csv
import fields { Fields }
import ./bills { Bill }
import ./calendar { month_of, quarter_name }
import ./forecast { forecast_of }
import ./plan { Plan }
import ./spreadsheet { spreadsheet_of }
import ./switch_offs { switch_offs }

pub data BudgetRow {
  period: Text,
  old_hosting: Int,
  new_hosting: Int,
  traffic: Int,
  moves: Int,
  total: Int,
  staying: Int,
  saved_so_far: Int,
  switched_off: Text = "",
}

pub BudgetRow is Fields

pub BudgetRow is csv.Csv {
  period as "Quarter"
  old_hosting as "Old hosting"
  new_hosting as "New hosting"
  traffic as "Crossing traffic"
  moves as "Moves"
  total as "Total"
  staying as "Staying put"
  saved_so_far as "Saved so far"
  switched_off as "Switched off"
}

// A row for each quarter, and then one for the whole budget.
pub fn budget_rows(plan: Plan) -> List<BudgetRow> {
  forecast = forecast_of(plan)
  offs = switch_offs(plan)
  var rows = List<BudgetRow>(), saved = 0
  for quarter in 0..plan.settings.years * 4 {
    first = forecast.start + quarter * 3
    bill = forecast.quarter(quarter)
    staying = forecast.staying[quarter * 3..quarter * 3 + 3].sum()
    saved += staying - bill.total()
    names = offs.filter(off => off.is_in_quarter(first)).map(off => off.name)
    rows.push(BudgetRow {
      ..row(quarter_name(first), bill, staying, saved),
      switched_off: names.join(", "),
    })
  }

  rows.push(row("Total", forecast.sum, forecast.staying.sum(), forecast.saving()))
  rows
}

fn row(period: Str, bill: Bill, staying: Int, saved_so_far: Int) -> BudgetRow {
  BudgetRow {
    period,
    old_hosting: bill.old_hosting,
    new_hosting: bill.new_hosting,
    traffic: bill.traffic,
    moves: bill.moves,
    total: bill.total(),
    staying,
    saved_so_far,
  }
}

pub fn budget_csv(plan: Plan) -> Text { spreadsheet_of(budget_rows(plan)) }
