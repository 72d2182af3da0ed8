// The days by which notice has to be given. A click on a row opens that server's form.
import browser
import icons { Icon }
import locale
import extra/data_table { column }
import ../device_date
import ../rules/calendar { date_name }
import ../rules/notices { notices, notices_csv, taken_as_given }
import ../workspace
import ./inventory { Opener }

// These don't sort, since a diary is in order of time.
const columns = [
  column("name", "Server", sortable: false),
  column("due", "Give notice by", sortable: false),
  column("days_to_spare", "Days to spare", sortable: false),
  column("off", "Switched off", sortable: false),
]

fn download() {
  text = notices_csv(workspace.plan, device_date.read_today())
  Files.download(File([text], "migration-notices.csv"))
}

pub view NoticeTable() {
  live table =
    data_table.table(notices(workspace.plan, device_date.today), row => "{Int(row.id)}", columns)

  <section class="panel">
    <header>
      <h2>"When to give notice"</h2>
      <button class="small" on.click={download()}>
        <Icon name={icons.download}/>"Download as CSV"
      </button>
    </header>
    <data_table.Table table={@table} label="Notices" empty="No server goes off today or later.">
      view cell(row, field) {
        match field {
          "name" => <Opener name={row.name} subject={:server(row.id)}/>
          "due" => {
            {date_name(row.due)}
            if row.is_taken_as_given { <p class="warning taken-as-given">{taken_as_given}</p> }
          }
          "days_to_spare" => if row.days_to_spare is some(days) { {locale.number(days)} }
          else => "{date_name(row.off)}"
        }
      }
    </data_table.Table>
    <data_table.Footer table={@table}/>
  </section>
}
