// The accepted claims for a month, on the clerk's screen and as a spreadsheet for payroll.
import csv
import error
import time { YearMonth }
import server/backend { Request, Router, Staff }
import server/http
import server/sheets
import server/verbs { Verbs }
import ./access
import ./review { Summary, summary_of }
import ./state { database, State }

// `months` are those that have an accepted claim, with the newest first.
pub data Accepted { month: YearMonth?, months: List<YearMonth>, claims: List<Summary> }

// Without a month, it gives the newest that has any.
export query accepted(clerk: Staff, db: State, month: YearMonth?) -> Accepted {
  claim if succeeds and month is some(asked) { result.month == asked }
  claim if succeeds and result.month is some(chosen) {
    result.claims == summaries_in(db, clerk, chosen)
  }

  months = access.accepted_months(db, clerk)
  chosen = (if month is none { months.first() } else { month })
    else return Accepted { month: none, months, claims: [] }

  Accepted { month: chosen, months, claims: summaries_in(db, clerk, chosen) }
}

fn summaries_in(db: State, clerk: Staff, month: YearMonth) -> List<Summary> {
  claim result
    == access.accepted_in(db, clerk, month).map(((key, saved)) => summary_of(db, key, saved))

  access.accepted_in(db, clerk, month).map(((key, saved)) => summary_of(db, key, saved))
}

pub fn add_download(edit router: Router) { router.read("GET /payroll/:month", download) }

fn download(clerk: Staff, month: Str, request: Request) -> http.Response {
  chosen = YearMonth.parse(month) else fail error.not_found()
  var claims = database.read(request, db => summaries_in(db, clerk, chosen))
  claims.sort_by(summary => summary.traveler[..])

  var sheet = csv.Writer.for_people(',', [:words, :words])
  sheet.write_row(["Traveler", "Email", "Month", "Days", "Payable miles", "Amount", "Accepted at"])
  for summary in claims {
    sheet.write_row([
      summary.traveler,
      database.members().get(summary.traveler_id)?.name else "",
      "{summary.month}",
      "{summary.day_count}",
      "{summary.miles}",
      summary.amount?.text() else "",
      "{summary.since}",
    ])
  }

  sheets.download("mileage-{chosen}.csv", sheet)
}
