// The arithmetic of each day in a month, for its traveler.
import fields
import time { Date }
import extra/data_table
import ../../share/miles { Miles }
import ../../share/worksheet { WorkedDay, deducted }
import ./words { day_text, miles_text, route_text }

data DayRow {
  date: Date,
  route: Text,
  note: Text,
  driven: Miles?,
  commute: Miles?,
  payable: Miles?,
}

DayRow is fields.Fields

fn row_for(day: WorkedDay) -> DayRow {
  DayRow {
    date: day.date,
    route: route_text(day.stops),
    note: day.note,
    driven: day.figures?.driven,
    commute: day.figures.map(figures => deducted(figures)),
    payable: day.figures.map(figures => figures.payable),
  }
}

pub view DaysTable(days: [WorkedDay], is_editable: Bool, label: Str = "Days") {
  live columns = [
    data_table.column("date", "Date", width: 120),
    data_table.column("route", "Route", sortable: false, cell_class: "day-route"),
    data_table.column("driven", "Driven", width: 96, numeric: true, cell_class: "wide-only"),
    data_table.column(
      "commute",
      "Less commute",
      sortable: false,
      width: 124,
      numeric: true,
      cell_class: "wide-only",
    ),
    data_table.column("payable", "Payable", width: 100, numeric: true, cell_class: "card-top"),
  ]

  live table = data_table.table(
    days.map(row_for),
    row => "{row.date}",
    @columns,
    default_sort: "date",
    is_paged: false,
  )

  <data_table.Table table={@table} label={label} class="days in-pane">
    view cell(row, field) {
      match field {
        "date" if is_editable => <a class="row-link" href="/days/{row.date}">
          {day_text(row.date)}
        </a>
        "date" => "{day_text(row.date)}"
        "route" => {
          <Route route={row.route} note={row.note}/>
          if (row.driven, row.commute) is (some(driven), some(commute)) {
            <small class="muted card-only">
              "{miles_text(driven)} driven, less {miles_text(commute)} commute"
            </small>
          }
        }
        "driven" => "{or_dash(row.driven)}"
        "commute" => <span class="muted">{or_dash(row.commute)}</span>
        else => <strong>{or_dash(row.payable)}</strong>
      }
    }
  </data_table.Table>
}

pub view Route(route: Str, note: Str) {
  <div class="route-cell">
    <span>{route}</span>
    if not note.is_blank() { <small class="muted">{note}</small> }
  </div>
}

fn or_dash(miles: Miles?) -> Text {
  if miles is some(known) { miles_text(known) } else { "–" }
}
