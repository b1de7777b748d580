// The accepted claims for a month on the clerk's screen, and the spreadsheets of a month and of a
// pay run.
import csv
import error
import time { YearMonth }
import extra/text_order
import server/backend { Request, Router, Staff }
import server/http
import server/sheets
import server/verbs { Verbs }
import ./access
import ./pay_runs
import ./review { Summary, summary_of }
import ./state { database, State }

// `months` are those that have an accepted claim, with the newest first.
pub data Accepted { month: YearMonth?, months: List<YearMonth>, claims: List<Summary> }

// Without a month, it gives the newest that has any.
export query accepted(clerk: Staff, db: State, month: YearMonth?) -> Accepted {
  claim if succeeds and month is some(asked) { result.month == asked }
  claim if succeeds and result.month is some(chosen) {
    result.claims == summaries_in(db, clerk, chosen)
  }

  months = access.accepted_months(db, clerk)
  chosen = (if month is none { months.first() } else { month })
    else return Accepted { month: none, months, claims: [] }

  Accepted { month: chosen, months, claims: summaries_in(db, clerk, chosen) }
}

fn summaries_in(db: State, clerk: Staff, month: YearMonth) -> List<Summary> {
  claim result
    == access.accepted_in(db, clerk, month).map(((key, saved)) => summary_of(db, key, saved))

  access.accepted_in(db, clerk, month).map(((key, saved)) => summary_of(db, key, saved))
}

pub fn add_downloads(edit router: Router) {
  router.read("GET /payroll/:month", download_month)
  router.read("GET /payroll/runs/:number", download_run)
}

fn download_month(clerk: Staff, month: Str, request: Request) -> http.Response {
  chosen = YearMonth.parse(month) else fail error.not_found()
  var claims = database.read(request, db => summaries_in(db, clerk, chosen))
  claims.sort_by(summary => summary.traveler[..])
  sheets.download("mileage-{chosen}.csv", sheet_of(claims))
}

fn download_run(clerk: Staff, number: Int, request: Request) -> http.Response {
  var claims = database.read(request, db => {
    if not db.pay_runs.has(number) { fail error.not_found() }
    pay_runs.summaries_in(db, clerk, number)
  })

  claims.sort_by(it => {
    (text_order.sort_key(it.traveler), email_of(it), it.month.first_day(), it.number)
  })

  sheets.download("mileage-pay-run-{number}.csv", sheet_of(claims))
}

fn email_of(summary: Summary) -> Text { database.members().get(summary.traveler_id)?.name else "" }

fn sheet_of(claims: [Summary]) -> csv.Writer {
  var sheet = csv.Writer.for_people(',', [:words, :words])
  sheet.write_row([
    "Traveler", "Email", "Month", "Days", "Payable miles", "Amount", "Accepted at", "Claim",
    "Pay run",
  ])
  for summary in claims {
    sheet.write_row([
      summary.traveler,
      email_of(summary),
      "{summary.month}",
      "{summary.day_count}",
      "{summary.miles}",
      summary.amount?.text() else "",
      "{summary.since}",
      "{summary.number}",
      summary.run.map(run => "{run}") else "",
    ])
  }

  sheet
}
