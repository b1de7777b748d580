// Pay runs, which are what goes to payroll. Each accepted claim goes into just one.
import calls
import time { YearMonth }
import server/backend { Staff, Tx }
import ../share/totals { Totals, totals_of }
import ./account
import ./clerk_lists { ClerkSummary, claims_in_run, ready_for_payroll, summaries_of }
import ./state { ClaimKey, PayRun, State, claim_key }

export query ready(clerk: Staff, db: State) -> List<ClerkSummary> {
  claim succeeds and result == summaries_of(db, ready_for_payroll(db, clerk))

  summaries_of(db, ready_for_payroll(db, clerk))
}

// An accepted claim never changes, so this is enough to say what the clerk saw.
pub data ClaimId { traveler_id: Text, month: YearMonth, number: Int }

fn ClaimId.key(self) -> ClaimKey { claim_key(@traveler_id, @month, @number) }

// Returns the new run's number.
export mutation make(_clerk: Staff, edit db: State, edit tx: Tx, ticked: List<ClaimId>) -> Int {
  spec keys = ticked.map(id => claim_key(id.traveler_id, id.month, id.number))
  claim succeeds
    == (not keys.is_empty() and every key in keys {
      (old db).claims.row(key)?.status == :accepted and (old db).run_claims.row(key) is none
    })

  // Just the ticked claims go into it, and nothing else changes.
  claim if succeeds {
    every key: ClaimKey {
      db.run_claims.row(key)
        == if keys.has(key) { some(result) } else { (old db).run_claims.row(key) }
    }
  }

  claim if succeeds {
    (old db).pay_runs.row(result) is none and db.pay_runs.row(result) is not none
  }

  claim identical(db, State { ..old db, pay_runs: db.pay_runs, run_claims: db.run_claims })

  if ticked.is_empty() { fail calls.invalid("Tick at least one claim.") }
  for id in ticked {
    if db.claims.get(id.key())?.status != :accepted {
      fail calls.forbidden("Only accepted claims can go into a pay run.")
    }

    if db.run_claims.get(id.key()) is some(other) {
      fail calls.forbidden(
        "One of those claims has just gone into pay run {other}, so this run wasn't made. Check what's left, and try again."
      )
    }
  }

  number = db.pay_runs.size() + 1
  db.pay_runs.insert(number, PayRun { by: tx.user_id, at: tx.now })
  for id in ticked { db.run_claims.put(id.key(), number) }
  number
}

// `by` is a name.
pub data RunSummary { number: Int, by: Text, at: Moment, totals: Totals }
pub data Run { summary: RunSummary, claims: List<ClerkSummary> }

export query one(clerk: Staff, db: State, number: Int) -> Run {
  claim succeeds == (db.pay_runs.row(number) is not none)
  claim if succeeds {
    result.claims == summaries_of(db, claims_in_run(db, clerk, number))
      and result.summary.totals == totals_of(result.claims.map(it => (it.miles, it.amount)))
  }

  made = db.pay_runs.get(number) else fail calls.not_found("There's no such pay run.")
  claims = summaries_of(db, claims_in_run(db, clerk, number))
  totals = totals_of(claims.map(it => (it.miles, it.amount)))
  summary = RunSummary { number, by: account.name_of(db, made.by), at: made.at, totals }
  Run { summary, claims }
}

// The newest come first.
export query list(clerk: Staff, db: State) -> List<RunSummary> {
  db.pay_runs.all().reversed().keys().map(number => one(clerk, db, number).summary)
}
