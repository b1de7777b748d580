// A list of claims for a clerk, each of which opens.
import avatar { Avatar }
import fields
import locale
import time { Date }
import extra/data_table
import ../../share/miles { Miles }
import ../../share/money { Usd }
import ../../src/review { Summary }
import ./claim_status { LateBadge }
import ./words { claim_text, miles_text, month_text, usd_text }

data ClaimRow {
  traveler_id: Text,
  traveler: Text,
  month: Date,
  number: Int,
  since: Moment,
  days: Int,
  miles: Miles,
  amount: Usd?,
}

ClaimRow is fields.Fields

fn row_for(summary: Summary) -> ClaimRow {
  ClaimRow {
    traveler_id: summary.traveler_id,
    traveler: summary.traveler,
    month: summary.month.first_day(),
    number: summary.number,
    since: summary.since,
    days: summary.day_count,
    miles: summary.miles,
    amount: summary.amount,
  }
}

// `since_label` says what happened to these claims last, as "Sent" does.
pub view ClaimsTable(
  summaries: [Summary],
  label: Str,
  since_label: Str,
  default_sort: Str = "since",
) {
  live columns = [
    data_table.column("traveler", "Traveler"),
    data_table.column("month", "Month", width: 160),
    data_table.column("number", "Claim", width: 120),
    data_table.column("since", since_label, width: 140),
    data_table.column("days", "Days", width: 80, numeric: true),
    data_table.column("miles", "Payable miles", width: 140, numeric: true),
    data_table.column("amount", "Amount", width: 120, numeric: true),
  ]

  live table = data_table.table(
    summaries.map(row_for),
    row => "{row.traveler_id} {row.month} {row.number}",
    @columns,
    default_sort: default_sort,
    is_paged: false,
  )

  <data_table.Table table={@table} label={label}>
    view cell(row, field) {
      match field {
        "traveler" => <TravelerLink row={row}/>
        "month" => "{month_text(row.month.year_month())}"
        "number" if row.number > 1 => <LateBadge number={row.number}/>
        "number" => "{row.number}"
        "since" => "{locale.moment_date(row.since)}"
        "days" => "{row.days}"
        "miles" => <strong>{miles_text(row.miles)}</strong>
        else => "{row.amount.map(usd_text) else "No rate"}"
      }
    }
  </data_table.Table>
}

view TravelerLink(row: ClaimRow) {
  live month = row.month.year_month()

  <span class="person">
    <Avatar name={row.traveler} aria-hidden="true"/>
    <a
      class="row-link"
      href="/claims/{row.traveler_id}/{@month}?number={row.number}"
      aria-label="{row.traveler}, {claim_text(@month, row.number)}"
    >
      {row.traveler}
    </a>
  </span>
}
