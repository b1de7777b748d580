// Sending a claim to the clerk, and taking it back.
import calls { Seen }
import time { Date, YearMonth }
import server/backend { Tx, User }
import server/private_rows { Private }
import ../share/chart { Pair }
import ../share/miles { Distance }
import ../share/statement { Statement, claimed_days, is_late, is_locked }
import ./access
import ./locks
import ./months
import ./owed
import ./state { Claim, Event, State, Worksheet, claim_key }

// Saves the claim's figures as they are now. No later change to a distance or a rate reaches them.
export mutation send(user: User, edit db: State, edit tx: Tx, seen: Seen<Statement>) {
  spec key = claim_key(user.id, seen.value.month, seen.value.number)

  // What's saved is what the traveler saw, and what their saved days and distances come to.
  claim if succeeds {
    db.claims.row(key) is some(saved)
      and saved.status == :sent
      and saved.statement == seen.value
      and owed.is_owed(saved.statement, old db, user.id)
  }

  // An open claim can be sent just as it's shown.
  claim if not is_locked((old db).claims.row(key)?.status)
      and months.worked_out(old db, user, seen.value.month).statement == seen.value {
    succeeds
  }

  // The traveler's own copy of the arithmetic has the same days and payable miles.
  claim if succeeds {
    db.worksheets.row(key) is some(stored)
      and access.own(user, stored) is some(worksheet)
      and claimed_days(worksheet.days) == seen.value.days
  }

  month = seen.value.month
  locks.check_not_waiting(db, user, month)
  worked = months.worked_out(db, user, month)
  statement = worked.statement else fail calls.invalid(
    if not worked.days.is_empty() {
      "A distance is missing, so this month can't be sent yet."
    } else if is_late(worked.number) {
      "All of this month's days have already been accepted."
    } else {
      "There are no days in this month to send."
    }
  )

  seen.check_unchanged(statement)
  var history = access.own_claim(db, user, month, statement.number)?.history else []
  history.push(Event { status: :sent, by: user.id, at: tx.now })
  distances = school_distances_in(db, user, month)
  sent_key = claim_key(user.id, month, statement.number)
  db.claims.put(sent_key, Claim { status: :sent, statement, distances, history })
  db.worksheets.put(sent_key, Private(user.id, Worksheet { days: worked.days }))
  prove every date: Date {
    owed.is_claimed_before(db, user.id, month, statement.number, date)
      == owed.is_claimed_before(old db, user.id, month, statement.number, date)
  }

  prove owed.is_owed(statement, db, user.id)
}

export mutation take_back(user: User, edit db: State, edit tx: Tx, month: YearMonth, number: Int) {
  var sent = access.own_claim(db, user, month, number)
    else fail calls.not_found("That claim hasn't been sent.")
  match sent.status {
    :accepted => fail calls.forbidden("The clerk has already accepted this claim.")
    :taken_back | :returned => return
    :sent => sent.move_to(Event { status: :taken_back, by: user.id, at: tx.now })
  }

  db.claims.put(claim_key(user.id, month, number), sent)
}

// A returned claim that has lost its last day can't be sent again, so the clerk stops waiting for
// it.
pub fn take_back_if_emptied(edit db: State, user: User, now: Moment, month: YearMonth) {
  number = access.own_current_number(db, user, month)
  var saved = access.own_claim(db, user, month, number) else return
  if saved.status == :returned and access.own_current_trips(db, user, month).is_empty() {
    saved.move_to(Event { status: :taken_back, by: user.id, at: now })
    db.claims.put(claim_key(user.id, month, number), saved)
  }
}

fn school_distances_in(db: State, user: User, month: YearMonth) -> Map<Pair, Distance> {
  // These are saved beside the claim, so none may be from home.
  claim every pair, miles in result { db.distances.row(pair) == miles }

  var used = Map<Pair, Distance>()
  for (_, trip) in access.own_current_trips(db, user, month) {
    for pair in trip.school_pairs() {
      used[pair] = db.distances.get(pair) else panic("the claim has just been worked out")
    }
  }

  used
}
