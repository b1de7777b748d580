// The clerk's lists of claims: the inbox, a month's accepted claims, those that are ready for
// payroll and those in a run. Each takes `Staff`, so only a clerk's query can ask for one.
import time { YearMonth }
import server/backend { Staff }
import ../share/miles { Payable }
import ../share/money { Usd }
import ../share/statement { Status, months_of }
import ./account
import ./state { Claim, ClaimKey, State }

// ## What a list says of each claim

// `since` is when it got its status, and `run` is the number of the pay run that it's in.
pub data ClerkSummary {
  traveler_id: Text,
  traveler: Text,
  month: YearMonth,
  number: Int,
  status: Status,
  day_count: Int,
  miles: Payable,
  amount: Usd?,
  since: Moment,
  run: Int?,
}

pub fn summaries_of(db: State, claims: [(ClaimKey, Claim)]) -> List<ClerkSummary> {
  // No claim is left out, repeated or given another's figures.
  claim result.size == claims.size
  claim every i, found in claims { result[i] == summary_of(db, found.0, found.1) }

  claims.map(((key, saved)) => summary_of(db, key, saved))
}

fn summary_of(db: State, key: ClaimKey, saved: Claim) -> ClerkSummary {
  claim result.traveler_id == key.0 and result.month == saved.statement.month
  claim result.number == saved.statement.number and result.run == db.run_claims.row(key)
  claim result.status == saved.status and result.day_count == saved.statement.days.size
  claim result.miles == saved.statement.miles() and result.amount == saved.statement.amount()

  ClerkSummary {
    traveler_id: key.0,
    traveler: account.name_of(db, key.0),
    month: saved.statement.month,
    number: saved.statement.number,
    status: saved.status,
    day_count: saved.statement.days.size,
    miles: saved.statement.miles(),
    amount: saved.statement.amount(),
    since: saved.history.last()?.at else panic("sending starts a claim's history"),
    run: db.run_claims.get(key),
  }
}

// ## Which claims are in each list

pub fn claims_with(db: State, _clerk: Staff, status: Status) -> List<(ClaimKey, Claim)> {
  claim every (key, saved) in result { db.claims.row(key) == saved and saved.status == status }
  claim every key: ClaimKey {
    if db.claims.row(key)?.status == status {
      any found in result { found.0 == key }
    }
  }

  db.claims.all_with_key(it => it.status, status.name).to_list()
}

// The newest come first.
pub fn accepted_months(db: State, _clerk: Staff) -> List<YearMonth> {
  months_of(db.claims.all_by(it => it.accepted_month).keys().map(key => key.1))
}

pub fn accepted_in(db: State, _clerk: Staff, month: YearMonth) -> List<(ClaimKey, Claim)> {
  // Payroll gets each of the month's accepted claims once, and no other claim.
  claim every (key, saved) in result {
    db.claims.row(key) == saved and saved.status == :accepted and key.1 == month.first_day()
  }

  claim every key: ClaimKey {
    if db.claims.row(key)?.status == :accepted and key.1 == month.first_day() {
      any found in result { found.0 == key }
    }
  }

  claim result.all_distinct(found => found.0)

  db.claims.all_with_key(it => it.accepted_month, month.first_day()).to_list()
}

// The accepted claims that are in no pay run.
pub fn ready_for_payroll(db: State, _clerk: Staff) -> List<(ClaimKey, Claim)> {
  claim every (key, saved) in result {
    db.claims.row(key) == saved and saved.status == :accepted and db.run_claims.row(key) is none
  }

  claim every key: ClaimKey {
    if db.claims.row(key)?.status == :accepted and db.run_claims.row(key) is none {
      any found in result { found.0 == key }
    }
  }

  claim result.all_distinct(found => found.0)

  accepted = db.claims.all_with_key(it => it.status, Status.accepted.name).keys()
  with_claims(db, accepted.filter(key => not db.run_claims.has(key)))
}

pub fn claims_in_run(db: State, _clerk: Staff, number: Int) -> List<(ClaimKey, Claim)> {
  // Payroll gets each of the run's claims once, and no other claim.
  claim every (key, saved) in result {
    db.claims.row(key) == saved and db.run_claims.row(key) == number
  }

  claim every key: ClaimKey {
    if db.run_claims.row(key) == number {
      any found in result { found.0 == key }
    }
  }

  claim result.all_distinct(found => found.0)

  with_claims(db, db.run_claims.all_with_key(it => it.run, number).keys())
}

fn with_claims(db: State, keys: [ClaimKey]) -> List<(ClaimKey, Claim)> {
  keys.map(key => (copy key, db.claims.get(key) else panic("a claim is never deleted")))
}
