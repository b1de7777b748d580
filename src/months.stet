// A traveler's view of their own months.
import time { Date, YearMonth }
import server/backend { User }
import ../share/chart { Chart }
import ../share/mileage { Stop }
import ../share/miles { Payable }
import ../share/money { Rate, Usd }
import ../share/statement { Statement, Status, Step, claimed_days, is_locked }
import ../share/trip { Gap, Trip, gaps_in }
import ../share/worksheet { WorkedDay, worked_day }
import ./access
import ./account
import ./home_lists { HomeLists }
import ./owed
import ./rates { rate_in }
import ./state { Claim, State, claim_key }

pub data Month {
  days: List<WorkedDay>,
  gaps: List<Gap>,  // What has to be entered before every day can be worked out.
  rate: Rate?,
  statement: Statement?,  // What the clerk gets. It's none while there's a gap, or no day.
  status: Status? = none,
  history: List<Step> = [],
}

export query one(user: User, db: State, month: YearMonth) -> Month {
  spec row = db.claims.row(claim_key(user.id, month, 1))
  spec is_fixed = row?.status is some(:sent | :accepted)

  // A sent or accepted month is shown as it was saved, and any other as it comes to today.
  claim succeeds and result.status == row?.status
  claim if succeeds and is_fixed { result.statement == row?.statement }
  claim if succeeds and not is_fixed {
    (result.statement is not none) == owed.is_complete(db, user.id, month)
  }

  claim if succeeds and not is_fixed and result.statement is some(statement) {
    statement.month == month and owed.is_owed(statement, db, user.id)
  }

  saved = access.own_claim(db, user, month, 1) else return worked_out(db, user, month)
  shown = if is_locked(saved.status) {
    as_sent(db, user, saved)
  } else {
    worked_out(db, user, month)
  }

  Month { ..shown, status: saved.status, history: steps_of(db, saved) }
}

// `miles` is none while a distance is missing.
pub data MonthSummary {
  month: YearMonth,
  status: Status?,
  day_count: Int,
  miles: Payable?,
  amount: Usd?,
}

export query list(user: User, db: State) -> List<MonthSummary> {
  access.own_months(db, user).map(month => {
    shown = one(user, db, month)
    MonthSummary {
      month,
      status: shown.status,
      day_count: shown.days.size,
      miles: shown.statement?.miles(),
      amount: shown.statement?.amount(),
    }
  })
}

// Works the month out from the lists and the chart as they are today.
pub fn worked_out(db: State, user: User, month: YearMonth) -> Month {
  claim if result.statement is some(statement) {
    statement.month == month and owed.is_owed(statement, db, user.id)
  }

  claim (result.statement is not none) == owed.is_complete(db, user.id, month)

  (chart, lists) = (access.read_chart(db, user), access.own_lists(db, user))
  trips = access.own_trips_in(db, user, month)
  days = trips.map(((date, trip)) => worked_day(date, trip, chart, lists.on(date)))
  prove every i, found in trips {
    days[i].date == found.0
      and days[i].note == found.1.note
      and days[i].stops == owed.names_of(found.1.route(), db)
      and days[i].figures?.payable.units
        == owed.payable_tenths(found.1.route(), db, lists.on(found.0))
  } by {
    owed.worked_day_is_owed(found.0, found.1, chart, lists.on(found.0), db)
  }

  rate = rate_in(db, month)
  var statement: Statement? = none
  if claimed_days(days) is some(claimed) and not claimed.is_empty() {
    statement = Statement { month, number: 1, days: claimed, rate }
  }

  Month { days, gaps: gaps_of(month, trips, chart, lists), rate, statement }
}

// Lists each gap once. A month with no days yet still needs a base.
fn gaps_of(month: YearMonth, trips: [(Date, Trip)], chart: Chart, lists: HomeLists) -> List<Gap> {
  if trips.is_empty() { return gaps_on(month.first_day(), [], chart, lists) }
  var gaps = List<Gap>()
  for (date, trip) in trips {
    for gap in gaps_on(date, trip.route(), chart, lists) {
      if not gaps.has(gap) { gaps.push(gap) }
    }
  }

  gaps
}

fn gaps_on(date: Date, route: [Stop], chart: Chart, lists: HomeLists) -> List<Gap> {
  gaps_in(route, chart, lists.on(date), lists.period_from(lists.start_on(date)))
}

fn as_sent(db: State, user: User, saved: Claim) -> Month {
  statement = saved.statement
  days = access.own_worksheet(db, user, statement.month, statement.number).days
  Month { days, gaps: [], rate: statement.rate, statement }
}

pub fn steps_of(db: State, saved: Claim) -> List<Step> {
  saved.history.map(event => {
    Step {
      status: event.status,
      by: account.name_of(db, event.by),
      at: event.at,
      reason: event.reason,
    }
  })
}
