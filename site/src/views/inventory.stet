// The tables of what has been entered. A click on a row opens its form.
import fields { Fields }
import icons { Icon }
import locale
import extra/data_table { column }
import ../device_date
import ../editor
import ../rules/calendar { date_name, quarter_name }
import ../rules/lifetime { taken_as_ended }
import ../rules/listings { app_rows, link_rows, server_rows }
import ../workspace
import ./words { money, wave_name }

const server_columns = [
  column("name", "Server"),
  column("apps", "Applications on it", cell_class: "wrap"),
  column("monthly", "A month"),
  column("renews_on", "Next renewal"),
  column("term", "Term"),
  column("notice", "Days of notice"),
  column("off", "Switched off"),
  column("total", "In this budget"),
]

const app_columns = [
  column("name", "Application"),
  column("servers", "Runs on", cell_class: "wrap"),
  column("partners", "Inseparable from", cell_class: "wrap"),
  column("ready", "Ready", searchable: false),
  column("wave", "Wave", searchable: false),
  column("fallback", "Months of fallback"),
  column("monthly", "New hosting a month"),
  column("move_cost", "Cost of the move"),
  column("total", "In this budget"),
]

const link_columns = [
  column("name", "Between"),
  column("volume", "Gigabytes a month"),
  column("monthly", "A month while crossing"),
  column("months", "Months crossing"),
  column("total", "In this budget"),
]

pub view ServerTable() {
  live table = data_table.table(
    server_rows(workspace.plan, device_date.today),
    row => "{Int(row.id)}",
    server_columns,
    default_sort: "-total",
  )

  <Listing table={@table} label="Servers" empty="There are no servers yet.">
    view cell(row, field) {
      match field {
        "name" => <Opener name={row.name} subject={:server(row.id)}/>
        "apps" => "{row.apps}"
        "monthly" => "{money(row.monthly)}"
        "renews_on" => if row.renews_on is some(date) { {date_name(date)} } else { "None" }
        "term" => "{row.term.with_noun("month", "months")}"
        "notice" => "{row.notice}"
        "off" => if row.off is some(date) {
          {date_name(date)}
          if row.is_taken_as_ended { <p class="warning taken-as-ended">{taken_as_ended}</p> }
        } else {
          <span class="danger">"Never emptied"</span>
        }
        else => "{money(row.total)}"
      }
    }
  </Listing>
}

pub view AppTable() {
  live table = data_table.table(
    app_rows(workspace.plan),
    row => "{Int(row.id)}",
    app_columns,
    default_sort: "name",
  )

  <Listing table={@table} label="Applications" empty="There are no applications yet.">
    view cell(row, field) {
      match field {
        "name" => <Opener name={row.name} subject={:app(row.id)}/>
        "servers" => if row.servers.is_empty() {
          <span class="warning">"No server"</span>
        } else {
          {row.servers}
        }
        "partners" => "{row.partners}"
        "ready" => if row.ready is some(month) { {quarter_name(month)} } else { "Any time" }
        "wave" => {
          {wave_name(row.wave)}
          if row.is_pinned { <p class="pinned"><Icon name={icons.pin}/>" Pinned"</p> }
        }
        "fallback" => if row.has_own_fallback { "{row.fallback}" } else { "{row.fallback} (usual)" }
        "monthly" => "{money(row.monthly)}"
        "move_cost" => "{money(row.move_cost)}"
        else => "{money(row.total)}"
      }
    }
  </Listing>
}

pub view LinkTable() {
  live table = data_table.table(
    link_rows(workspace.plan),
    row => "{Int(row.id)}",
    link_columns,
    default_sort: "-total",
  )

  <Listing table={@table} label="Traffic" empty="There's no traffic yet.">
    view cell(row, field) {
      match field {
        "name" => <Opener name={row.name} subject={:link(row.id)}/>
        "volume" => "{locale.number(row.volume)}"
        "monthly" => "{money(row.monthly)}"
        "months" => "{row.months}"
        else => "{money(row.total)}"
      }
    }
  </Listing>
}

view Listing<T: Fields + Owned + Copy>(
  table: data_table.table<T>,
  label: Str,
  empty: Str,
  cell: view(T, Text),
) {
  <section class="panel">
    <header><h2>{label}</h2><data_table.Search table={table}/></header>
    <data_table.Table table={table} label={label} empty={empty} cell={cell}/>
    <data_table.Footer table={table}/>
  </section>
}

pub view Opener(name: Str, subject: editor.Subject) {
  <button class="link row-link" aria-label="Edit {name}" on.click={editor.open(subject)}>
    {name}
  </button>
}
