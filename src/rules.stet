// The rules run after every change, whichever mutation made it. If one is broken, nothing is saved.
// Each `proved require` has `stet prove` show that no mutation ever gets that far.
part of state

pub State is saved_state.Stored {
  keeps_members = true
  keeps_jobs = true
  staff_role = Role.clerk.rank()  // The lowest rank for an export that takes `Staff`.

  fn rules(before: State, after: State, edit tx: saved_state.Tx) {
    // A new table won't compile until it's listed here. Give it a rule below.
    State {
      names: _,
      schools: _,
      distances: _,
      rates: _,
      homes: _,
      days: _,
      worksheets: _,
      claims,
      pay_runs: _,
      run_claims: _,
    } = after

    check_district(before, after, edit tx)
    check_own_rows(before, after, edit tx)
    check_claim_numbers(before, after, edit tx)
    check_claim_steps(before, after, edit tx)
    check_pay_runs(before, after, edit tx)

    // Whichever mutation sends a claim, it says what the saved days and distances come to. This is
    // only proved, since checking it would mean opening a private row.
    if not tx.skips_proof {
      proved require every key: ClaimKey {
        if claims.row(key) is some(saved) and saved.status == :sent and before.is_open(key) {
          owed.is_owed(saved.statement, after, key.0) and owed.adds_nothing_from_home(saved, after)
        }
      }

      proved require if before.has_claims_in_order() { after.has_claims_in_order() }
    }
  }
}

fn is_by_clerk(tx: saved_state.Tx) -> Bool { tx.role >= Role.clerk.rank() }

fn check_district(before: State, after: State, edit tx: saved_state.Tx) {
  is_clerk = is_by_clerk(tx)
  only_joins =
    after.names.all_changes(before.names, (id, earlier, _) => id == tx.user_id and earlier is none)
  tx.guard_rule("only a clerk can change a name, or set someone else's", only_joins or is_clerk)

  by_clerk = after.schools.all_changes(
    before.schools,
    (_, _, school) => is_clerk and school is not none,
  )
    and after.distances.all_changes(before.distances, (_, _, _) => is_clerk)
    and after.rates.all_changes(before.rates, (_, _, _) => is_clerk)
  kept_by_clerk =
    tx.keeps_rule("only a clerk keeps the chart and the rates, and no school is deleted", by_clerk)
  proved require kept_by_clerk
}

fn check_own_rows(before: State, after: State, edit tx: saved_state.Tx) {
  only_own_home = after.homes.all_changes(before.homes, (traveler_id, _, home) => {
    traveler_id == tx.user_id and (home is none or home?.owner == tx.user_id)
  })

  kept_own_home = tx.keeps_rule("only I can change my distances from home", only_own_home)
  proved require kept_own_home

  only_open_days = after.days.all_changes(before.days, (key, _, _) => {
    key.0 == tx.user_id and before.is_open_date(key.0, key.1)
  })
    and after.worksheets.all_changes(before.worksheets, (key, _, worksheet) => {
      key.0 == tx.user_id and worksheet?.owner == tx.user_id and before.is_open(key)
    })

  kept_open_days = tx.keeps_rule(
    "only I can change my days, and not in a sent month or an accepted claim",
    only_open_days,
  )
  proved require kept_open_days
}

fn check_claim_numbers(before: State, after: State, edit tx: saved_state.Tx) {
  // A claim's own type keeps its days in its month, and each date to one day.
  in_own_month = after.claims.all_changes(before.claims, (key, earlier, later) => {
    statement = later?.statement else return false
    key == claim_key(key.0, statement.month, statement.number) or earlier?.statement == statement
  })

  kept_own_month =
    tx.keeps_rule("a claim is saved under its month and number, and is never deleted", in_own_month)
  proved require kept_own_month

  // Only sending changes a claim's days, and those before it are accepted, so they never change.
  in_order = after.claims.all_changes(before.claims, (key, _, later) => {
    later is some(saved) and (saved.status != :sent or after.follows_accepted(key, saved.statement))
  })

  kept_in_order = tx.keeps_rule(
    "a claim is sent after its month's earlier ones are accepted, and has none of their dates",
    in_order,
  )
  proved require kept_in_order
}

fn check_claim_steps(before: State, after: State, edit tx: saved_state.Tx) {
  is_clerk = is_by_clerk(tx)
  in_turn = after.claims.all_changes(before.claims, (key, earlier, later) => {
    is_in_turn(earlier, later else return false, is_own: key.0 == tx.user_id, is_clerk: is_clerk)
  })

  kept_in_turn = tx.keeps_rule(
    "only I send my claim, and only another clerk decides on it, as it was sent",
    in_turn,
  )
  proved require kept_in_turn

  is_recorded = after.claims.all_changes(before.claims, (_, earlier, later) => {
    adds_one_step(earlier, later else return false, tx.user_id, tx.now)
  })

  kept_recorded = tx.keeps_rule(
    "each change to a claim adds a true step to its history, which is never rewritten",
    is_recorded,
  )
  proved require kept_recorded

  is_final = after.claims.all_old_rows(before.claims, saved => saved.status != :accepted)
  kept_final = tx.keeps_rule("an accepted claim never changes", is_final)
  proved require kept_final
}

fn check_pay_runs(before: State, after: State, edit tx: saved_state.Tx) {
  is_clerk = is_by_clerk(tx)
  is_next_run = after.pay_runs.all_changes(before.pay_runs, (number, earlier, later) => {
    is_clerk
      and earlier is none
      and number == before.pay_runs.size() + 1
      and later == PayRun { by: tx.user_id, at: tx.now }
  })

  kept_next_run = tx.keeps_rule(
    "only a clerk makes a pay run, which gets the next number, and never changes",
    is_next_run,
  )
  proved require kept_next_run

  is_paid_once = after.run_claims.all_changes(before.run_claims, (key, earlier, later) => {
    number = later else return false
    earlier is none
      and before.claims.get(key)?.status == :accepted
      and after.pay_runs.has(number)
      and not before.pay_runs.has(number)
  })

  kept_paid_once = tx.keeps_rule(
    "a claim goes into a run once it's accepted, as that run is made, and never leaves it",
    is_paid_once,
  )
  proved require kept_paid_once
}

// ## What's open
// The mutations test these in their own way, in locks.stet, so that one slip can't change both.

fn State.is_open(self, key: ClaimKey) -> Bool {
  @claims.get(key)?.status is none | some(:taken_back | :returned)
}

fn State.is_open_date(self, traveler_id: Str, date: Date) -> Bool {
  claim result == owed.is_free(self, traveler_id, date)

  spec month = date.year_month()
  var number = 1
  loop {
    invariant number >= 1 and every earlier in 1..number {
      @claims.row(claim_key(traveler_id, month, earlier)) is some(saved)
        and saved.status == :accepted
        and not saved.statement.has_date(date)
    }

    invariant every current: Int {
      if owed.is_current(self, traveler_id, month, current) { number <= current }
    }

    saved = @claims.get(claim_key(traveler_id, date.year_month(), number)) else return true
    if saved.status != :accepted { return saved.status != :sent }
    if saved.statement.has_date(date) { return false }
    number += 1
  }
}

// Whether each number before the key's has an accepted claim, with no date that `statement` has.
fn State.follows_accepted(self, key: ClaimKey, statement: Statement) -> Bool {
  for number in 1..key.2 {
    earlier = @claims.get((key.0, key.1, number)) else return false
    if earlier.status != :accepted { return false }
    if statement.days.any(day => earlier.statement.has_date(day.date)) { return false }
  }

  key.2 >= 1
}

// Whether a claim may go from `earlier` to `later`. Only sending it can change its figures.
fn is_in_turn(earlier: Claim?, later: Claim, is_own: Bool, is_clerk: Bool) -> Bool {
  was_waiting = earlier?.status == :sent
  has_same_figures = earlier?.statement == later.statement and earlier?.distances == later.distances
  match later.status {
    :sent => is_own and not was_waiting
    :taken_back => is_own and (was_waiting or earlier?.status == :returned) and has_same_figures
    :returned | :accepted => is_clerk and not is_own and was_waiting and has_same_figures
  }
}

// Whether `later` has the history of `earlier`, and then one step that says what `user_id` just
// did.
fn adds_one_step(earlier: Claim?, later: Claim, user_id: Str, now: Moment) -> Bool {
  step = later.history.last() else return false
  later.history[..later.history.size - 1] == (earlier?.history else [])
    and step.status == later.status
    and step.by == user_id
    and step.at == now
    and if step.status == :returned { not step.reason.is_blank() } else { step.reason == "" }
}

// ## What the rules come to, for all of the saved claims

// A new server starts like this, and every change keeps it so.
spec fn State.has_claims_in_order(self) -> Bool {
  every key: ClaimKey {
    if @claims.row(key) is some(saved) {
      key.1 == saved.statement.month.first_day() and key.2 >= 1 and every number in 1..key.2 {
        @claims.row((key.0, key.1, number)) is some(earlier)
          and earlier.status == :accepted
          and every day in saved.statement.days { not earlier.statement.has_date(day.date) }
      }
    }
  }
}

pub proof fn new_claims_are_in_order() { claim State {}.has_claims_in_order() }

// Whatever their months, numbers and statuses, no two of a traveler's claims share a date.
pub proof fn no_date_is_in_two_claims(db: State, one: ClaimKey, other: ClaimKey, date: Date) {
  require db.has_claims_in_order() and one != other and one.0 == other.0
  claim if db.claims.row(one) is some(first) and db.claims.row(other) is some(second) {
    not (first.statement.has_date(date) and second.statement.has_date(date))
  }
}
