// A traveler's view of their own months.
import time { Date, YearMonth }
import server/backend { ServerZone, User }
import ../share/chart { Chart }
import ../share/mileage { Stop }
import ../share/miles { Payable }
import ../share/money { Usd }
import ../share/own_month { Month, OwnClaim }
import ../share/statement { Statement, Status, Step, claimed_days, is_late, is_locked }
import ../share/trip { Gap, Trip, gaps_in }
import ../share/worksheet { worked_day }
import ./access
import ./account
import ./home_lists { HomeLists }
import ./owed
import ./rates { rate_in }
import ./state { Claim, State, claim_key }

export query one(user: User, db: State, zone: ServerZone, month: YearMonth) -> Month {
  spec row = db.claims.row(claim_key(user.id, month, result.accepted.size + 1))
  spec is_fixed = row?.status is some(:sent | :accepted)

  // A sent or accepted claim is shown as it was saved, and any other as it comes to today.
  claim succeeds and owed.is_current(db, user.id, month, result.accepted.size + 1)
  claim if succeeds {
    every i, shown in result.accepted {
      shown.status == :accepted
        and shown.statement == db.claims.row(claim_key(user.id, month, i + 1))?.statement
        and (shown.payroll_date is none)
          == (db.run_claims.row(claim_key(user.id, month, i + 1)) is none)
    }
  }

  claim if succeeds { result.current.status == row?.status }
  claim if succeeds and is_fixed { result.current.statement == row?.statement }
  claim if succeeds and not is_fixed {
    (result.current.statement is not none)
      == owed.is_complete(db, user.id, month, result.accepted.size + 1)
  }

  claim if succeeds and not is_fixed and result.current.statement is some(statement) {
    statement.month == month and owed.is_owed(statement, db, user.id)
  }

  number = access.own_current_number(db, user, month)
  accepted = List.filled_by(number - 1, i => {
    saved = access.own_claim(db, user, month, i + 1) else panic("it's accepted")
    payroll_date = access.own_payroll_date(db, user, zone, month, i + 1)
    OwnClaim { ..as_sent(db, user, saved), payroll_date }
  })

  Month { accepted, current: current_claim(db, user, month, number) }
}

fn current_claim(db: State, user: User, month: YearMonth, number: Int) -> OwnClaim {
  saved = access.own_claim(db, user, month, number) else return worked_out(db, user, month)
  if is_locked(saved.status) { return as_sent(db, user, saved) }
  OwnClaim { ..worked_out(db, user, month), status: saved.status, history: steps_of(db, saved) }
}

// A line of "My claims". `miles` is none while a distance is missing.
pub data OwnSummary {
  month: YearMonth,
  number: Int,
  status: Status?,
  day_count: Int,
  miles: Payable?,
  amount: Usd?,
  payroll_date: Date?,
}

// Each claim that has a day, with the newest first.
export query list(user: User, db: State, zone: ServerZone) -> List<OwnSummary> {
  access.own_months(db, user).flat_map(month => {
    Month { accepted, current } = one(user, db, zone, month)
    (accepted + [current]).reversed().filter(it => not it.days.is_empty()).map(shown => {
      OwnSummary {
        month,
        number: shown.number,
        status: shown.status,
        day_count: shown.days.size,
        miles: shown.statement?.miles(),
        amount: shown.statement?.amount(),
        payroll_date: shown.payroll_date,
      }
    })
  })
}

// Works the month's current claim out from the lists and the chart as they are today.
pub fn worked_out(db: State, user: User, month: YearMonth) -> OwnClaim {
  claim owed.is_current(db, user.id, month, result.number)
  claim if result.statement is some(statement) {
    statement.month == month
      and statement.number == result.number
      and owed.is_owed(statement, db, user.id)
  }

  claim (result.statement is not none) == owed.is_complete(db, user.id, month, result.number)

  (number, rate) = (access.own_current_number(db, user, month), rate_in(db, month))
  trips = access.own_current_trips(db, user, month)

  // Most accepted months have no late day, and so need no distance.
  if is_late(number) and trips.is_empty() {
    return OwnClaim { number, days: [], gaps: [], rate, statement: none }
  }

  (chart, lists) = (access.read_chart(db, user), access.own_lists(db, user))
  days = trips.map(((date, trip)) => worked_day(date, trip, chart, lists.on(date)))
  prove every i, found in trips {
    days[i].date == found.0
      and days[i].note == found.1.note
      and days[i].stops == owed.names_of(found.1.route(), db)
      and days[i].figures?.payable.units
        == owed.payable_tenths(found.1.route(), db, lists.on(found.0))
  } by {
    owed.worked_day_is_owed(found.0, found.1, chart, lists.on(found.0), db)
  }

  var statement: Statement? = none
  if claimed_days(days) is some(claimed) and not claimed.is_empty() {
    statement = Statement { month, number, days: claimed, rate }
  }

  OwnClaim { number, days, gaps: gaps_of(month, trips, chart, lists), rate, statement }
}

// Lists each gap once. A month with no days yet still needs a base.
fn gaps_of(month: YearMonth, trips: [(Date, Trip)], chart: Chart, lists: HomeLists) -> List<Gap> {
  if trips.is_empty() { return gaps_on(month.first_day(), [], chart, lists) }
  var gaps = List<Gap>()
  for (date, trip) in trips {
    for gap in gaps_on(date, trip.route(), chart, lists) {
      if not gaps.has(gap) { gaps.push(gap) }
    }
  }

  gaps
}

fn gaps_on(date: Date, route: [Stop], chart: Chart, lists: HomeLists) -> List<Gap> {
  gaps_in(route, chart, lists.on(date), lists.period_from(lists.start_on(date)))
}

fn as_sent(db: State, user: User, saved: Claim) -> OwnClaim {
  statement = saved.statement
  OwnClaim {
    number: statement.number,
    days: access.own_worksheet(db, user, statement.month, statement.number).days,
    gaps: [],
    rate: statement.rate,
    statement,
    status: saved.status,
    history: steps_of(db, saved),
  }
}

pub fn steps_of(db: State, saved: Claim) -> List<Step> {
  saved.history.map(event => {
    Step {
      status: event.status,
      by: account.name_of(db, event.by),
      at: event.at,
      reason: event.reason,
    }
  })
}
