// The budget, a quarter at a time.
import browser
import icons { Icon }
import extra/data_table { Query, column }
import ../rules/budget { budget_csv, budget_rows }
import ../workspace
import ./words { money }

// These don't sort, since the running total only makes sense in order of time.
const columns = [
  column("period", "Quarter", sortable: false),
  column("old_hosting", "Old hosting", sortable: false),
  column("new_hosting", "New hosting", sortable: false),
  column("traffic", "Crossing traffic", sortable: false),
  column("moves", "Moves", sortable: false),
  column("total", "Total", sortable: false),
  column("staying", "Staying put", sortable: false),
  column("saved_so_far", "Saved so far", sortable: false),
  column("switched_off", "Switched off", sortable: false, cell_class: "wrap"),
]

// The longest budget has 41 rows.
const on_one_page = Query { page_size: 50 }

fn download() {
  Files.download(File([budget_csv(workspace.plan)], "migration-budget.csv"))
}

pub view BudgetTable() {
  live table =
    data_table.table(budget_rows(workspace.plan), row => row.period, columns, on_one_page)

  <section class="panel budget">
    <header>
      <h2>"The budget by quarter"</h2>
      <button class="small" on.click={download()}>
        <Icon name={icons.download}/>"Download as CSV"
      </button>
    </header>
    <data_table.Table table={@table} label="Budget" cards={false} class="pin-first">
      view cell(row, field) {
        match field {
          "period" => "{row.period}"
          "old_hosting" => "{money(row.old_hosting)}"
          "new_hosting" => "{money(row.new_hosting)}"
          "traffic" => "{money(row.traffic)}"
          "moves" => "{money(row.moves)}"
          "total" => <b>{money(row.total)}</b>
          "staying" => "{money(row.staying)}"
          "saved_so_far" => <span
            class.success={row.saved_so_far > 0}
            class.danger={row.saved_so_far < 0}
          >
            {money(row.saved_so_far)}
          </span>
          else => "{row.switched_off}"
        }
      }
    </data_table.Table>
  </section>
}
