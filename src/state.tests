// These tests break each rule in `State.rules` on purpose. The mutations never do, so nothing else
// would notice if a rule were weakened or removed.
import ../share/mileage { Home }
import ../share/statement { ClaimedDay }
import ./district { in_month, on }

// Ann and Bo are travelers, and Cy is a clerk. Ann and Cy have claims for February with `status`.
fn is_allowed(user_id: Str, status: Status? = none, make_edit: fn(edit State)) -> Bool {
  is_allowed_from(sample_state(status), user_id, make_edit)
}

fn is_allowed_from(before: State, user_id: Str, make_edit: fn(edit State)) -> Bool {
  role: Role = if user_id == "cy" { :clerk } else { :traveler }
  var after = copy before, tx = saved_state.fake_tx(user_id, Moment.epoch(), role.rank())
  make_edit(edit after)
  saved_state.run_rules(before, after, edit tx)
  tx.broken_rule is none
}

fn sample_state(status: Status?) -> State {
  var db = State {}
  db.names.insert("bo", "Bo")
  db.schools.insert("alder", SavedSchool { name: "Alder" })
  db.homes.insert("ann", Private("ann", HomeLists { first: Home { base: "alder" } }))
  if status is some(known) {
    for id in ["ann", "cy"] { db.claims.insert(february_of(id), claim_for(5.8, known)) }
  }

  db
}

fn february_of(traveler_id: Str) -> ClaimKey { claim_key(traveler_id, in_month("2027-02"), 1) }

fn claim_for(payable: miles.Payable, status: Status) -> Claim {
  day = ClaimedDay { date: on("2027-02-10"), base: "Alder", stops: [], note: "", payable }
  statement = Statement { month: in_month("2027-02"), days: [day], rate: none }
  Claim { status, statement, distances: Map(), history: [step_by("ann", status)] }
}

fn step_by(user_id: Str, status: Status) -> Event {
  Event {
    status,
    by: user_id,
    at: Moment.epoch(),
    reason: if status == :returned { "No" } else { "" },
  }
}

test "only a clerk can change a name, or set someone else's" {
  expect is_allowed("cy", db => db.names.put("bo", "Beau"))
  expect not is_allowed(each("ann", "bo"), db => db.names.put("bo", "Beau"))
  expect is_allowed(each("ann", "cy"), db => db.names.put("ann", "Ann"))
  expect not is_allowed("bo", db => db.names.put("ann", "Ann"))
}

test "only a clerk keeps the chart and the rates, and no school is deleted" {
  (id, school) = (each("alder", "birch"), SavedSchool { name: "Birch" })
  expect is_allowed("cy", db => db.schools.put(id, school))
  expect not is_allowed("ann", db => db.schools.put(id, school))
  expect not is_allowed("cy", db => db.schools.remove("alder"))
  expect is_allowed("cy", db => db.distances.put(("alder", "birch"), 4.0))
  expect not is_allowed("ann", db => db.distances.put(("alder", "birch"), 4.0))
  expect is_allowed("cy", db => db.rates.put(on("2027-01-01"), 0.725))
  expect not is_allowed("ann", db => db.rates.put(on("2027-01-01"), 0.725))
}

test "only I can change my distances from home" {
  expect is_allowed("ann", db => db.homes.put("ann", Private("ann", HomeLists {})))
  other = each("bo", "cy")
  expect not is_allowed(other, db => db.homes.put("ann", Private(each("ann", other), HomeLists {})))
  expect not is_allowed(other, db => db.homes.remove("ann"))
  expect not is_allowed("ann", db => db.homes.put("ann", Private(other, HomeLists {})))
}

const visit: Day = Trip { stops: [:school("alder")] }

test "only I can change my days, and not in a sent month or an accepted claim" {
  (user_id, status) = (each("ann", "bo", "cy"), each(none, some(each(Status.all))))
  may = user_id == "ann" and status != :sent and status != :accepted
  key = (Text("ann"), on("2027-02-10"))
  expect is_allowed(user_id, status, db => db.days.put(key, visit)) == may
  worksheet = Private("ann", Worksheet { days: [] })
  expect is_allowed(user_id, status, db => db.worksheets.put(february_of("ann"), worksheet)) == may

  // The claim doesn't have this date.
  late = (Text("ann"), on("2027-02-03"))
  expect is_allowed(user_id, status, db => db.days.put(late, visit))
    == (user_id == "ann" and status != :sent)
}

// The claim's history gets the right step, so that only the other rules can refuse this.
fn move_claim(
  edit db: State,
  key: ClaimKey,
  user_id: Str,
  status: Status,
  payable: miles.Payable = 5.8,
) {
  history = (db.claims.get(key)?.history else []) + [step_by(user_id, status)]
  db.claims.put(key, Claim { ..claim_for(payable, status), history })
}

test "a claim is saved under its month and number, and is never deleted" {
  elsewhere =
    each(claim_key("ann", in_month("2027-03"), 1), claim_key("ann", in_month("2027-02"), 2))
  expect not is_allowed("ann", db => move_claim(edit db, elsewhere, "ann", :sent))
  expect not is_allowed(
    each("ann", "cy"),
    each(Status.all),
    db => db.claims.remove(february_of("ann")),
  )
}

test "a claim is sent after its month's earlier ones are accepted, and has none of their dates" {
  (status, number) = (each(none, some(each(Status.all))), each(-1, 0, 2, 3))
  date = on(each("2027-02-03", "2027-02-10"))
  first = claim_for(5.8, :sent)
  days = [ClaimedDay { ..first.statement.days[0], date }]
  late = Claim { ..first, statement: Statement { ..first.statement, number, days } }
  expect is_allowed(
    "ann",
    status,
    db => db.claims.put(claim_key("ann", in_month("2027-02"), number), late),
  ) == (status == :accepted and number == 2 and date == on("2027-02-03"))
}

test "only I send my claim, and not while the clerk has it or after it's accepted" {
  (user_id, status) = (each("ann", "bo", "cy"), each(none, some(each(Status.all))))
  expect is_allowed(
    user_id,
    status,
    db => move_claim(edit db, february_of("ann"), user_id, :sent, 9.9),
  ) == (user_id == "ann" and status != :sent and status != :accepted)
}

test "only I take back my claim, as it was sent" {
  (user_id, status) = (each("ann", "bo", "cy"), each(none, some(each(Status.all))))
  payable: miles.Payable = each(5.8, 9.9)
  key = february_of("ann")
  expect is_allowed(user_id, status, db => move_claim(edit db, key, user_id, :taken_back, payable))
    == (user_id == "ann" and status is some(:sent | :returned) and payable == 5.8)
}

test "only another clerk decides on a claim, as it was sent" {
  (user_id, traveler_id) = (each("ann", "bo", "cy"), each("ann", "cy"))
  (status, decision) = (each(Status.all), each(Status.returned, Status.accepted))
  payable: miles.Payable = each(5.8, 9.9)
  key = february_of(traveler_id)
  expect is_allowed(user_id, status, db => move_claim(edit db, key, user_id, decision, payable))
    == (user_id == "cy" and traveler_id == "ann" and status == :sent and payable == 5.8)
}

// Cy returns Ann's claim, and `tamper` makes a further edit to it in the same change.
fn may_return(tamper: fn(edit Claim)) -> Bool {
  is_allowed("cy", :sent, db => {
    move_claim(edit db, february_of("ann"), "cy", :returned)
    _ = db.claims.update(february_of("ann"), saved => tamper(edit saved))
  })
}

test "a decision can't change the distances that a claim was worked out from" {
  expect not may_return(saved => saved.distances[("alder", "birch")] = 4.0)
}

test "a claim's history is never rewritten" {
  expect may_return(_ => {})
  expect not may_return(saved => saved.history[0].by = "bo")
  expect not may_return(saved => _ = saved.history.remove(0))
  expect not may_return(saved => saved.history.insert(1, step_by("ann", :taken_back)))

  // Sending it again can't wipe out why it was returned.
  afresh = Claim { ..claim_for(5.8, :sent), history: [step_by("ann", :sent)] }
  expect is_allowed("ann", db => db.claims.put(february_of("ann"), afresh))
  expect not is_allowed("ann", :returned, db => db.claims.put(february_of("ann"), afresh))
}

test "a claim's new step says what was done, by whom and when, and a return says why" {
  expect not may_return(saved => _ = saved.history.pop())
  expect not may_return(saved => saved.history[1].status = :accepted)
  expect not may_return(saved => saved.history[1].by = "bo")
  expect not may_return(saved => saved.history[1].at += 1s)
  expect not may_return(saved => saved.history[1].reason = " ")

  // The clerk reads the history, so no other step has room for a figure from home.
  step = Event { ..step_by("ann", :sent), reason: "Commute 12.0" }
  telling = Claim { ..claim_for(5.8, :sent), history: [step] }
  expect not is_allowed("ann", db => db.claims.put(february_of("ann"), telling))
}

test "an accepted claim never changes" {
  (user_id, status) = (each("ann", "cy"), each(Status.all))
  payable: miles.Payable = each(5.8, 9.9)
  key = february_of("ann")
  expect not is_allowed(
    user_id,
    :accepted,
    db => move_claim(edit db, key, user_id, status, payable),
  )
}

// The user makes run `number`, with Ann's February in it.
fn make_run(edit db: State, user_id: Str, number: Int) {
  db.pay_runs.put(number, PayRun { by: user_id, at: Moment.epoch() })
  db.run_claims.put(february_of("ann"), number)
}

test "only a clerk makes a pay run, with the next number, and only of accepted claims" {
  (user_id, status, number) = (each("ann", "cy"), each(none, some(each(Status.all))), each(0, 1, 2))
  expect is_allowed(user_id, status, db => make_run(edit db, user_id, number))
    == (user_id == "cy" and status == :accepted and number == 1)
}

test "a pay run says who made it and when, and a claim isn't put in one that doesn't exist" {
  made = each(PayRun { by: "bo", at: Moment.epoch() }, PayRun { by: "cy", at: Moment.epoch() + 1s })
  expect not is_allowed("cy", :accepted, db => {
    make_run(edit db, "cy", 1)
    db.pay_runs.put(1, made)
  })

  expect not is_allowed("cy", :accepted, db => db.run_claims.put(february_of("ann"), 1))
}

// Whether Cy may make this edit, once Ann's February is in run 1.
fn is_allowed_after_run(make_edit: fn(edit State)) -> Bool {
  var before = sample_state(:accepted)
  make_run(edit before, "di", 1)
  is_allowed_from(before, "cy", make_edit)
}

test "a pay run never changes, and its claims go into no other" {
  expect is_allowed_after_run(db => {
    db.pay_runs.put(2, PayRun { by: "cy", at: Moment.epoch() })
    db.run_claims.put(february_of("cy"), 2)
  })

  expect not is_allowed_after_run(db => make_run(edit db, "cy", each(1, 2)))
  expect not is_allowed_after_run(db => db.run_claims.put(february_of("cy"), 1))
  expect not is_allowed_after_run(db => db.run_claims.remove(february_of("ann")))
  expect not is_allowed_after_run(db => db.pay_runs.remove(1))
}
