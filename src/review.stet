// The clerk's side of a claim: reading it, and accepting or returning it.
import calls { Seen }
import time { Date, YearMonth }
import server/backend { Staff, Tx }
import ../share/statement { Statement, Status, Step }
import ./access
import ./account
import ./clerk_lists { ClerkSummary, claims_with, summaries_of }
import ./months { steps_of }
import ./owed
import ./rates { rate_in }
import ./state { Claim, ClaimKey, Event, State, claim_key }

pub type Reason = Text
  where not it.is_blank() and it.char_count() <= 500, "Say what to change, in up to 500 characters."

pub data Inbox { waiting: List<ClerkSummary>, returned: List<ClerkSummary> }

export query inbox(clerk: Staff, db: State) -> Inbox {
  claim succeeds
    and result.waiting.all(it => it.status == :sent)
    and result.returned.all(it => it.status == :returned)

  Inbox {
    waiting: summaries_of(db, claims_with(db, clerk, :sent)),
    returned: summaries_of(db, claims_with(db, clerk, :returned)),
  }
}

// What a decision rests on. `revision` tells a claim that was sent again from the one before.
pub data Submission { traveler_id: Text, statement: Statement, revision: Int, is_out_of_date: Bool }

fn key_of(seen: Submission) -> ClaimKey {
  claim_key(seen.traveler_id, seen.statement.month, seen.statement.number)
}

fn submission_of(db: State, traveler_id: Str, saved: Claim) -> Submission {
  Submission {
    traveler_id,
    statement: saved.statement,
    revision: saved.history.size,
    is_out_of_date: is_out_of_date(db, saved),
  }
}

// Whether it's waiting, and the rate or one of its distances between schools has changed.
fn is_out_of_date(db: State, saved: Claim) -> Bool {
  if saved.status != :sent { return false }
  saved.statement.rate != rate_in(db, saved.statement.month)
    or saved.distances.any((pair, miles) => db.distances.get(pair) != miles)
}

pub data Review {
  submission: Submission,
  traveler: Text,
  status: Status,
  history: List<Step>,
  accepted_dates: List<Date>,  // Those of its month's earlier claims.
  refusal: Text?,              // Why this clerk can't decide on it.
}

export query one(
  clerk: Staff,
  db: State,
  traveler_id: Text,
  month: YearMonth,
  number: Int,
) -> Review {
  // The clerk gets the claim as it was sent, unless it has been taken back.
  spec row = db.claims.row(claim_key(traveler_id, month, number))
  claim succeeds == (row?.status is some(:sent | :returned | :accepted))
  claim if succeeds {
    result.submission.traveler_id == traveler_id
      and result.submission.statement == row?.statement
      and result.status == row?.status
  }

  claim if succeeds {
    every date: Date {
      result.accepted_dates.has(date)
        == owed.is_claimed_before(db, traveler_id, month, number, date)
    }
  }

  saved = access.claim_to_read(db, clerk, claim_key(traveler_id, month, number))
  Review {
    submission: submission_of(db, traveler_id, saved),
    traveler: account.name_of(db, traveler_id),
    status: saved.status,
    history: steps_of(db, saved),
    accepted_dates: access.accepted_before(db, clerk, traveler_id, month, number),
    refusal: access.decision_refusal(saved.status, is_own: traveler_id == clerk.id),
  }
}

export mutation accept(clerk: Staff, edit db: State, edit tx: Tx, seen: Seen<Submission>) {
  claim succeeds == may_decide(old db, old tx.user_id, seen.value)
  claim if succeeds { is_decided(db, seen.value, :accepted) }

  decide(edit db, clerk, seen, Event { status: :accepted, by: tx.user_id, at: tx.now })
}

export mutation send_back(
  clerk: Staff,
  edit db: State,
  edit tx: Tx,
  seen: Seen<Submission>,
  reason: Reason,
) {
  claim succeeds == may_decide(old db, old tx.user_id, seen.value)
  claim if succeeds { is_decided(db, seen.value, :returned) }

  decide(edit db, clerk, seen, Event { status: :returned, by: tx.user_id, at: tx.now, reason })
}

fn decide(edit db: State, clerk: Staff, seen: Seen<Submission>, event: Event) {
  key = key_of(seen.value)
  var saved = access.claim_to_decide(db, clerk, event.by, key)
  seen.check_unchanged(submission_of(db, key.0, saved))
  saved.move_to(event)
  db.claims.put(key, saved)
}

// The claim is someone else's, and is waiting just as the clerk saw it.
spec fn may_decide(db: State, clerk_id: Text, seen: Submission) -> Bool {
  saved = db.claims.row(claim_key(seen.traveler_id, seen.statement.month, seen.statement.number))
    else return false
  seen.traveler_id != clerk_id
    and saved.status == :sent
    and saved.statement == seen.statement
    and saved.history.size == seen.revision
    and is_out_of_date(db, saved) == seen.is_out_of_date
}

spec fn is_decided(db: State, seen: Submission, decision: Status) -> Bool {
  saved = db.claims.row(claim_key(seen.traveler_id, seen.statement.month, seen.statement.number))
    else return false
  saved.status == decision and saved.statement == seen.statement
}
