// A list of claims for a clerk, each of which opens.
import avatar { Avatar }
import fields
import locale
import time { Date }
import extra/data_table
import ../../share/miles { Payable }
import ../../share/money { Usd }
import ../../share/statement { is_late }
import ../../share/totals { Totals }
import ../../src/clerk_lists { ClerkSummary }
import ./claim_status { LateBadge }
import ./layout { Stat }
import ./words { claim_text, left_out_text, miles_text, month_text, usd_text }

pub data ClaimRow {
  traveler_id: Text,
  traveler: Text,
  month: Date,
  number: Int,
  since: Moment,
  days: Int,
  miles: Payable,
  amount: Usd?,
  run: Int?,
}

pub ClaimRow is fields.Fields

pub fn row_for(summary: ClerkSummary) -> ClaimRow {
  ClaimRow {
    traveler_id: summary.traveler_id,
    traveler: summary.traveler,
    month: summary.month.first_day(),
    number: summary.number,
    since: summary.since,
    days: summary.day_count,
    miles: summary.miles,
    amount: summary.amount,
    run: summary.run,
  }
}

pub fn row_id(row: ClaimRow) -> Text { "{row.traveler_id} {row.month} {row.number}" }

// `since_label` says what happened to these claims last, as "Sent" does.
pub fn claim_columns(since_label: Str, shows_runs: Bool = false) -> List<data_table.Column> {
  [
    data_table.column("traveler", "Traveler"),
    data_table.column("month", "Month", width: 150),
    data_table.column("since", since_label, width: 124),
    data_table.column("number", "Claim", width: 120, numeric: true),
    data_table.column("days", "Days", width: 72, numeric: true),
    data_table.column("miles", "Payable miles", width: 130, numeric: true),
    data_table.column("amount", "Amount", width: 100, numeric: true),
    data_table.column("run", "Pay run", hidden: not shows_runs, width: 96, numeric: true),
  ]
}

pub view ClaimsTable(
  summaries: [ClerkSummary],
  label: Str,
  since_label: Str,
  default_sort: Str = "since",
  shows_runs: Bool = false,
) {
  live table = data_table.table(
    summaries.map(row_for),
    row_id,
    claim_columns(since_label, shows_runs: shows_runs),
    default_sort: default_sort,
    is_paged: false,
  )

  <ClaimRows table={@table} label={label} cell={ClaimCell}/>
}

pub view ClaimRows(table: data_table.table<ClaimRow>, label: Str, cell: view(ClaimRow, Text)) {
  <data_table.Table table={table} label={label} class="in-pane">
    view row(index, listed) {
      // A traveler may have several claims, so their name alone won't do for a checkbox.
      named = data_table.Row { ..listed, label: name_of(listed.record) }
      <data_table.TableRow table={table} index={index} row={named} cell={cell}/>
    }
  </data_table.Table>
}

fn name_of(row: ClaimRow) -> Text {
  "{row.traveler}, {claim_text(row.month.year_month(), row.number)}"
}

pub view ClaimCell(row: ClaimRow, field: Text) {
  match field {
    "traveler" => <TravelerLink row={row}/>
    "month" => "{month_text(row.month.year_month())}"
    "since" => "{locale.moment_date(row.since)}"
    "number" if is_late(row.number) => <LateBadge number={row.number}/>
    "number" => "{row.number}"
    "days" => "{row.days}"
    "miles" => <strong>{miles_text(row.miles)}</strong>
    "run" => "{row.run.map(run => "{run}") else ""}"
    else => "{row.amount.map(usd_text) else "No rate"}"
  }
}

view TravelerLink(row: ClaimRow) {
  live month = row.month.year_month()

  <span class="person">
    <Avatar name={row.traveler} aria-hidden="true"/>
    <a
      class="row-link"
      href="/claims/{row.traveler_id}/{@month}?number={row.number}"
      aria-label={name_of(row)}
    >
      {row.traveler}
    </a>
  </span>
}

pub view ClaimTotals(totals: Totals) {
  <dl class="stats">
    <Stat label="Payable miles" class="payable" value={miles_text(totals.miles)}/>
    <Stat label="Amount" value={usd_text(totals.amount)} detail={left_out_text(totals)}/>
    <Stat label="Claims" value="{totals.claim_count}"/>
  </dl>
}
