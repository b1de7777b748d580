// Who may see and do what. Queries and mutations get their rows from these functions, and don't
// test the user themselves. The clerk's lists of claims are in clerk_lists.stet.
import calls
import time { Date, YearMonth }
import extra/text_order
import server/backend { ServerZone, Staff, User }
import server/private_rows { Private }
import ../share/chart { Chart, Pair, School }
import ../share/statement { Status, months_of }
import ../share/trip { Trip }
import ./home_lists { HomeLists }
import ./locks
import ./numbering { current_number, dates_before }
import ./owed
import ./roles { Role }
import ./state { Claim, ClaimKey, State, Worksheet, claim_key }

// Everyone who is signed in may read the chart.
pub fn read_chart(db: State, _user: User) -> Chart {
  claim owed.is_saved_chart(result, db)

  var schools = db.schools.all().to_list().map(((id, school)) => {
    School { id, name: school.name, is_closed: school.is_closed }
  })

  text_order.sort_by(edit schools, school => school.name)
  prove every school in schools { db.schools.row(school.id)?.name == school.name }
  prove every id: Text {
    db.schools.row(id) is none or any school in schools { school.id == id }
  }

  Chart { schools, distances: db.distances.all().to_map() }
}

// ## What's a traveler's own

// This is the only way into a private row. Nobody's role opens someone else's.
pub fn own<T>(user: User, stored: Private<T>) -> read T? {
  from stored

  claim if result is not none { stored.owner == user.id }

  stored.read(private_rows.read_as(user.id))
}

// The first list is blank until they've saved it.
pub fn own_lists(db: State, user: User) -> HomeLists {
  claim identical(result, owed.saved_lists(db, user.id))

  stored = db.homes.get(user.id) else return HomeLists {}
  own(user, stored) else panic("lists are saved under their owner's id")
}

// It has no stops if nothing is saved for that date.
pub fn own_trip(db: State, user: User, date: Date) -> Trip {
  db.days.get((user.id, date)) else Trip {}
}

// They're in the order of their dates. It looks up each date, since a proof can't tell which keys
// lie between two others.
fn own_trips_in(db: State, user: User, month: YearMonth) -> List<(Date, Trip)> {
  claim every (date, trip) in result {
    date.year_month() == month and db.days.row((user.id, date)) == trip
  }

  claim every date: Date {
    if date.year_month() == month and db.days.row((user.id, date)) is not none {
      any found in result { found.0 == date }
    }
  }

  claim every i in 1..result.size { result[i - 1].0 < result[i].0 }

  var trips = List<(Date, Trip)>()
  for day in 1..month.last_day().day + 1 {
    invariant every found in trips { found.0.year_month() == month and found.0.day < day }
    invariant every i in 1..trips.size { trips[i - 1].0 < trips[i].0 }
    invariant every date: Date {
      if date.year_month() == month
          and date.day < day
          and db.days.row((user.id, date)) is not none {
        any found in trips { found.0 == date }
      }
    }

    date = month.first_day().with_day(day)
    if db.days.get((user.id, date)) is some(trip) { trips.push((date, trip)) }
  }

  trips
}

// The months that have a day, with the newest first.
pub fn own_months(db: State, user: User) -> List<YearMonth> {
  months_of(db.days.all().under(user.id).keys().map(key => key.1))
}

// The newest come first.
pub fn latest_own_trips(db: State, user: User, limit: Int) -> List<Trip> {
  db.days.all().under(user.id).reversed().limit(limit).map(row => row.value())
}

pub fn own_claim(db: State, user: User, month: YearMonth, number: Int) -> Claim? {
  db.claims.get(claim_key(user.id, month, number))
}

// When that claim went into a pay run, which is all that its traveler learns of the run.
pub fn own_payroll_date(
  db: State,
  user: User,
  zone: ServerZone,
  month: YearMonth,
  number: Int,
) -> Date? {
  claim (result is none) == (db.run_claims.row(claim_key(user.id, month, number)) is none)

  run_number = try db.run_claims.get(claim_key(user.id, month, number))
  run = db.pay_runs.get(run_number) else panic("a pay run is never removed")
  zone.to_local(run.at).date
}

// This is for a claim that has been sent.
pub fn own_worksheet(db: State, user: User, month: YearMonth, number: Int) -> Worksheet {
  stored =
    db.worksheets.get(claim_key(user.id, month, number)) else panic("sending saves a worksheet")
  own(user, stored) else panic("a worksheet is saved under its owner's id")
}

pub fn own_current_number(db: State, user: User, month: YearMonth) -> Int {
  current_number(db, user.id, month)
}

// The days of their current claim, which are all of the month's that no earlier one has.
pub fn own_current_trips(db: State, user: User, month: YearMonth) -> List<(Date, Trip)> {
  spec number = current_number(db, user.id, month)
  claim every (date, trip) in result {
    owed.is_unclaimed(db, user.id, month, number, date) and db.days.row((user.id, date)) == trip
  }

  claim every date: Date {
    if owed.is_unclaimed(db, user.id, month, number, date) {
      any found in result { found.0 == date }
    }
  }

  accepted = dates_before(db, user.id, month, current_number(db, user.id, month))
  own_trips_in(db, user, month).filter(((date, _)) => not accepted.has(date))
}

// ## What a clerk may see and do

// `rank` is that of the person whose name it is.
pub fn may_rename(clerk: Staff, id: Str, rank: Int) -> Bool {
  id == clerk.id or rank < Role.clerk.rank() or clerk.role >= Role.admin.rank()
}

// This is all that a clerk learns of days that haven't been sent. It doesn't say whose, or when.
pub fn is_in_open_day(db: State, _clerk: Staff, pair: Pair) -> Bool {
  driven = db.days.all_with_key(it => it.school_pair, pair).keys()
  driven.any(((traveler_id, date)) => locks.lock_on(db, traveler_id, date) is none)
}

pub fn claim_to_read(db: State, _clerk: Staff, key: ClaimKey) -> Claim {
  saved = db.claims.get(key) else fail calls.not_found("There's no such claim.")
  if saved.status == :taken_back { fail calls.not_found(taken_back) }
  saved
}

// The dates in the claims that came before one that a clerk is reading, in order.
pub fn accepted_before(
  db: State,
  _clerk: Staff,
  traveler_id: Str,
  month: YearMonth,
  number: Int,
) -> List<Date> {
  dates_before(db, traveler_id, month, number).sorted()
}

const taken_back = "The traveler has taken this claim back."

// Returns why a clerk may not accept or return a claim, or none if they may.
pub table decision_refusal(status: Status, is_own: Bool) -> Str? {
  :sent       | false => none
  :sent       | true  => "This is your own claim, so another clerk has to decide on it."
  :taken_back | _     => taken_back
  :returned   | _     => "This claim has already been returned."
  :accepted   | _     => "This claim has already been accepted."
}

// `decider_id` is the change's `tx.user_id`, which is what the rules' proofs go by.
pub fn claim_to_decide(db: State, clerk: Staff, decider_id: Str, key: ClaimKey) -> Claim {
  saved = claim_to_read(db, clerk, key)
  if decision_refusal(saved.status, is_own: key.0 == decider_id) is some(reason) {
    fail calls.forbidden(reason)
  }

  saved
}
