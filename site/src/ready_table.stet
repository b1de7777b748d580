// The claims that are ready for payroll, each with a checkbox. As a card, a row has just its name
// and amount on one line, and the rest in small print below.
import locale
import extra/data_table
import ../../src/clerk_lists { ClerkSummary }
import ./claim_status { LateBadge }
import ./claims_table { ClaimCell, ClaimRow, ClaimRows, claim_columns, row_for, row_id }
import ./words { miles_text }

// A card shows the month and hides the columns after it, so the month's cell has the small print.
const small_print_field = "month"

fn columns() -> List<data_table.Column> {
  claim_columns("Accepted").map(column => match column.field {
    "traveler" => copy column
    "amount" => data_table.Column { ..column, cell_class: "card-top" }
    field if field == small_print_field => data_table.Column {
      ..column,
      cell_class: "claim-details",
    }
    else => data_table.Column { ..column, cell_class: "wide-only" }
  })
}

pub helper ready_table(ready: [ClerkSummary]) {
  pub live table = data_table.table(
    ready.map(row_for),
    row_id,
    columns(),
    default_sort: "traveler",
    is_paged: false,
    selectable: true,
  )
}

pub view ReadyTable(ready: ready_table) {
  <ClaimRows table={ready.table} label="Ready for payroll">
    view cell(row, field) {
      <ClaimCell row={row} field={field}/>
      if field == small_print_field { <SmallPrint row={row}/> }
    }
  </ClaimRows>
}

view SmallPrint(row: ClaimRow) {
  <span class="card-only">
    " " <LateBadge number={row.number}/>
    <small class="muted">
      "{row.days.with_noun("day", "days")} · {miles_text(row.miles)} miles · Accepted {locale.moment_date(row.since)}"
    </small>
  </span>
}
