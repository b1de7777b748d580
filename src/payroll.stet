// The accepted claims for a month on the clerk's screen, and the spreadsheets of a month and of a
// pay run.
import csv
import error
import time { YearMonth }
import extra/text_order
import server/backend { Request, Router, Staff }
import server/http
import server/sheets
import server/verbs { Verbs }
import ./clerk_lists { ClerkSummary, accepted_in, accepted_months, claims_in_run, summaries_of }
import ./state { database, State }

// `months` are those that have an accepted claim, with the newest first.
pub data Accepted { month: YearMonth?, months: List<YearMonth>, claims: List<ClerkSummary> }

// Without a month, it gives the newest that has any.
export query accepted(clerk: Staff, db: State, month: YearMonth?) -> Accepted {
  claim if succeeds and month is some(asked) { result.month == asked }
  claim if succeeds and result.month is some(chosen) {
    result.claims == summaries_of(db, accepted_in(db, clerk, chosen))
  }

  months = accepted_months(db, clerk)
  chosen = (if month is none { months.first() } else { month })
    else return Accepted { month: none, months, claims: [] }

  Accepted { month: chosen, months, claims: summaries_of(db, accepted_in(db, clerk, chosen)) }
}

pub fn add_downloads(edit router: Router) {
  router.read("GET /payroll/:month", download_month)
  router.read("GET /payroll/runs/:number", download_run)
}

fn download_month(clerk: Staff, month: Str, request: Request) -> http.Response {
  chosen = YearMonth.parse(month) else fail error.not_found()
  var claims = database.read(request, db => summaries_of(db, accepted_in(db, clerk, chosen)))

  // This goes by each name's characters, so Zoe comes before de Vries and Émile. A run's
  // spreadsheet has another order, and people may rely on either, so don't make them the same.
  claims.sort_by(summary => summary.traveler[..])
  sheets.download("mileage-{chosen}.csv", sheet_of(claims))
}

fn download_run(clerk: Staff, number: Int, request: Request) -> http.Response {
  var claims = database.read(request, db => {
    if not db.pay_runs.has(number) { fail error.not_found() }
    summaries_of(db, claims_in_run(db, clerk, number))
  })

  // This is what payroll gets. Unlike a month's, its order ignores case and accents.
  claims.sort_by(it => {
    (text_order.sort_key(it.traveler), email_of(it), it.month.first_day(), it.number)
  })

  sheets.download("mileage-pay-run-{number}.csv", sheet_of(claims))
}

fn email_of(summary: ClerkSummary) -> Text {
  database.members().get(summary.traveler_id)?.name else ""
}

fn sheet_of(claims: [ClerkSummary]) -> csv.Writer {
  var sheet = csv.Writer.for_people(',', [:words, :words])
  sheet.write_row([
    "Traveler", "Email", "Month", "Days", "Payable miles", "Amount", "Accepted at", "Claim",
    "Pay run",
  ])
  for summary in claims {
    sheet.write_row([
      summary.traveler,
      email_of(summary),
      "{summary.month}",
      "{summary.day_count}",
      "{summary.miles}",
      summary.amount?.text() else "",
      "{summary.since}",
      "{summary.number}",
      summary.run.map(run => "{run}") else "",
    ])
  }

  sheet
}
