// A claim as the clerk sees it. Its traveler is shown the same before they send it.
import fields
import time { Date }
import extra/data_table
import ../../share/miles { Miles }
import ../../share/statement { Statement }
import ./days_table { Route }
import ./layout { Stat }
import ./words { day_text, miles_text, pay_text, route_text }

data ClaimedRow { date: Date, base: Text, route: Text, note: Text, payable: Miles }
ClaimedRow is fields.Fields

pub view StatementView(statement: Statement) {
  live rows = statement.days.map(day => {
    ClaimedRow {
      date: day.date,
      base: day.base,
      route: route_text(day.stops),
      note: day.note,
      payable: day.payable,
    }
  })

  live shared_base = statement.shared_base()
  live columns = [
    data_table.column("date", "Date", width: 120),
    data_table.column("route", "Stops", sortable: false),
    data_table.column(
      "base",
      "Base school",
      sortable: false,
      hidden: @shared_base is not none,
      width: 200,
    ),
    data_table.column("payable", "Payable miles", width: 140, numeric: true),
  ]

  live table =
    data_table.table(@rows, row => "{row.date}", @columns, default_sort: "date", is_paged: false)

  <dl class="stats">
    <Stat
      label="Payable miles"
      class="payable"
      value={miles_text(statement.miles())}
      detail={pay_text(statement.miles(), statement.rate)}
    />
    <Stat label="Days" value="{statement.days.size}"/>
    if @shared_base is some(base) { <Stat label="Base school" class="wordy" value={base}/> }
  </dl>
  <data_table.Table table={@table} label="Days" class="days in-pane">
    view cell(row, field) {
      match field {
        "date" => "{day_text(row.date)}"
        "route" => <Route route={row.route} note={row.note}/>
        "base" => <div class="route-cell">{row.base}</div>
        else => <strong>{miles_text(row.payable)}</strong>
      }
    }
  </data_table.Table>
}
