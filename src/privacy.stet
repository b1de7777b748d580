// Proves that the queries below tell nobody else what's private to a traveler. Each proof
// asks twice, with the secret changed in between, and compares the replies or the refusals. Nothing
// calls this code. Add a case for each new query.
import time { Date, YearMonth }
import server/backend { Now, ServerZone, Staff, User }
import server/private_rows { Private }
import ./access
import ./days
import ./home_lists { HomeLists }
import ./homes
import ./months
import ./pay_runs
import ./payroll
import ./rates
import ./repeats
import ./review
import ./schools
import ./state { Claim, ClaimKey, Day, State, Worksheet }

// One of a traveler's rows as it might have been, or none if they had never saved it.
pub type Secret =
  | lists(Private<HomeLists>?)
  | worksheet(Date, Int, Private<Worksheet>?)
  | day(Date, Day?)
  | month_claim(Date, Int, Claim?)
  | claims_run(Date, Int, Int?)

pub type ClerkQuery =
  | inbox
  | review(Text, YearMonth, Int)
  | accepted(YearMonth?)
  | ready
  | pay_runs
  | pay_run(Int)
  | rates
  | school(Text)
  | needed_distances

pub type TravelerQuery =
  | chart
  | home
  | home_on(Date)
  | month(YearMonth)
  | day(Date)
  | dates_to_repeat_on(Date)

// A clerk is meant to see claims, their pay runs, and which missing distances someone has driven.
pub fn clerk_cannot_tell(
  db: State,
  clerk: Staff,
  query: ClerkQuery,
  traveler_id: Text,
  secret: Secret,
) -> ProofOnly<Bool> fails nothing {
  claim result

  if secret is :month_claim(_, _, _) | :claims_run(_, _, _)
      or (secret is :day(_, _) and query is :needed_distances) {
    return proof_only(true)
  }

  other = with_secret(db, traveler_id, secret)
  match query {
    :inbox => agree(db, other, state => review.inbox(clerk, state))
    :review(id, month, number) =>
      agree(db, other, state => review.one(clerk, state, id, month, number))
    :accepted(month) => agree(db, other, state => payroll.accepted(clerk, state, month))
    :ready => agree(db, other, state => pay_runs.ready(clerk, state))
    :pay_runs => agree(db, other, state => pay_runs.list(clerk, state))
    :pay_run(number) => agree(db, other, state => pay_runs.one(clerk, state, number))
    :rates => agree(db, other, state => rates.list(clerk, state))
    :school(id) => agree(db, other, state => schools.one(clerk, state, id))
    :needed_distances => agree(db, other, state => schools.needed(clerk, state))
  }
}

// `user` may have any role. A proof can't compare two walks of a table that has changed, or reads
// of it in a loop, so another's days and `months.list` are left to the two worlds in access.tests.
pub fn another_traveler_cannot_tell(
  db: State,
  user: User,
  now: Now,
  zone: ServerZone,
  query: TravelerQuery,
  traveler_id: Text,
  secret: Secret,
) -> ProofOnly<Bool> fails nothing {
  claim result

  if user.id == traveler_id or secret is :day(_, _) { return proof_only(true) }
  other = with_secret(db, traveler_id, secret)
  match query {
    :chart => agree(db, other, state => schools.current(user, state))
    :home => agree(db, other, state => homes.mine(user, state))
    :home_on(date) => agree(db, other, state => homes.in_force(user, state, date))
    :month(month) => {
      // A month's parts are easier to compare in turn.
      same_accepted = agree(db, other, state => months.one(user, state, zone, month).accepted)
      prove same_accepted
      same_unsent = agree(db, other, state => months.worked_out(state, user, month))
      prove same_unsent
      same_current = agree(db, other, state => months.one(user, state, zone, month).current)
      prove same_current
      agree(db, other, state => months.one(user, state, zone, month))
    }
    :day(date) => agree(db, other, state => days.to_edit(user, state, now, zone, date))
    :dates_to_repeat_on(date) => {
      // The dates are easier to compare one at a time.
      prove every later: Date {
        if repeats.week_on(db, user, later) returns one
            and repeats.week_on(other, user, later) returns two {
          identical(one, two)
        }
      } by {
        week_is_own(db, other, user, later)
      }

      agree(db, other, state => repeats.offer(user, state, date))
    }
  }
}

// Of the claims, only the user's own bear on a date that they're offered.
proof fn week_is_own(db: State, other: State, user: User, date: Date) {
  require identical(db.days, other.days)
  require every key: ClaimKey {
    if key.0 == user.id { identical(db.claims.row(key), other.claims.row(key)) }
  }

  claim identical(repeats.week_on(db, user, date), repeats.week_on(other, user, date))
}

fn with_secret(db: State, traveler_id: Text, secret: Secret) -> State {
  var other = copy db
  match secret {
    :lists(some(lists)) => other.homes.put(traveler_id, lists)
    :lists(none) => other.homes.remove(traveler_id)
    :worksheet(month, number, some(worksheet)) =>
      other.worksheets.put((traveler_id, month, number), worksheet)
    :worksheet(month, number, none) => other.worksheets.remove((traveler_id, month, number))
    :day(date, some(day)) => other.days.put((traveler_id, date), day)
    :day(date, none) => other.days.remove((traveler_id, date))
    :month_claim(month, number, some(saved)) =>
      other.claims.put((traveler_id, month, number), saved)
    :month_claim(month, number, none) => other.claims.remove((traveler_id, month, number))
    :claims_run(month, number, some(run)) => other.run_claims.put((traveler_id, month, number), run)
    :claims_run(month, number, none) => other.run_claims.remove((traveler_id, month, number))
  }

  other
}

fn agree<T, E>(one: State, other: State, query: fn(State) -> T fails E) -> ProofOnly<Bool> {
  (first, second) = (outcome(() => query(one)), outcome(() => query(other)))
  proof_only(identical(first, second))
}

type Outcome<T, E> = replied(T) | refused(E)

fn outcome<T, E>(query: fn() -> T fails E) -> Outcome<T, E> {
  :replied(query() catch refusal { return :refused(refusal) })
}
