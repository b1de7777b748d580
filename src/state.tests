// These tests break each rule in `State.rules` on purpose. The mutations never do, so nothing else
// would notice if a rule were weakened or removed.
import ../share/statement { ClaimedDay }
import ./district { in_month, on }

// Ann and Bo are travelers, and Cy is a clerk. Ann and Cy have claims for February with `status`.
fn is_allowed(user_id: Str, status: Status? = none, make_edit: fn(edit State)) -> Bool {
  role: Role = if user_id == "cy" { :clerk } else { :traveler }
  before = sample_state(status)
  var after = copy before, tx = saved_state.fake_tx(user_id, Moment.epoch(), role.rank())
  make_edit(edit after)
  saved_state.run_rules(before, after, edit tx)
  tx.broken_rule is none
}

fn sample_state(status: Status?) -> State {
  var db = State {}
  db.schools.insert("alder", SavedSchool { name: "Alder" })
  db.homes.insert("ann", Private("ann", Home { base: "alder" }))
  if status is some(known) {
    for id in ["ann", "cy"] { db.claims.insert(february_of(id), claim_for(5.8, known)) }
  }

  db
}

fn february_of(traveler_id: Str) -> ClaimKey { claim_key(traveler_id, in_month("2027-02")) }

fn claim_for(payable: miles.Payable, status: Status) -> Claim {
  day = ClaimedDay { date: on("2027-02-10"), stops: [], note: "", payable }
  statement = Statement { month: in_month("2027-02"), base: "Alder", days: [day], rate: none }
  Claim { status, statement, distances: Map(), history: [] }
}

test "only a clerk can set someone else's name" {
  expect is_allowed(each("ann", "cy"), db => db.names.put("ann", "Ann"))
  expect not is_allowed("bo", db => db.names.put("ann", "Ann"))
}

test "only a clerk keeps the chart and the rates, and no school is deleted" {
  (id, school) = (each("alder", "birch"), SavedSchool { name: "Birch" })
  expect is_allowed("cy", db => db.schools.put(id, school))
  expect not is_allowed("ann", db => db.schools.put(id, school))
  expect not is_allowed("cy", db => db.schools.remove("alder"))
  expect is_allowed("cy", db => db.distances.put(("alder", "birch"), 4.0))
  expect not is_allowed("ann", db => db.distances.put(("alder", "birch"), 4.0))
  expect is_allowed("cy", db => db.rates.put(on("2027-01-01"), 0.725))
  expect not is_allowed("ann", db => db.rates.put(on("2027-01-01"), 0.725))
}

test "only I can change my distances from home" {
  expect is_allowed("ann", db => db.homes.put("ann", Private("ann", Home {})))
  other = each("bo", "cy")
  expect not is_allowed(other, db => db.homes.put("ann", Private(each("ann", other), Home {})))
  expect not is_allowed(other, db => db.homes.remove("ann"))
  expect not is_allowed("ann", db => db.homes.put("ann", Private(other, Home {})))
}

const visit: Day = Trip { stops: [:school("alder")] }

test "only I can change my days, and not in a sent or accepted month" {
  (user_id, status) = (each("ann", "bo", "cy"), each(none, some(each(Status.all))))
  may = user_id == "ann" and status != :sent and status != :accepted
  key = (Text("ann"), on("2027-02-10"))
  expect is_allowed(user_id, status, db => db.days.put(key, visit)) == may
  worksheet = Private("ann", Worksheet { days: [] })
  expect is_allowed(user_id, status, db => db.worksheets.put(february_of("ann"), worksheet)) == may
}

test "a month has one claim, which is never deleted" {
  march = claim_key("ann", in_month("2027-03"))
  expect not is_allowed("ann", db => db.claims.put(march, claim_for(5.8, :sent)))
  expect not is_allowed(
    each("ann", "cy"),
    each(Status.all),
    db => db.claims.remove(february_of("ann")),
  )
}

test "only I send my claim or take it back" {
  (user_id, key) = (each("ann", "bo", "cy"), february_of("ann"))
  sending = is_allowed(
    user_id,
    each(none, some(:returned)),
    db => db.claims.put(key, claim_for(9.9, :sent)),
  )
  taking_back = is_allowed(user_id, :sent, db => db.claims.put(key, claim_for(5.8, :taken_back)))
  expect sending == (user_id == "ann") and taking_back == (user_id == "ann")
  expect not is_allowed(user_id, :sent, db => db.claims.put(key, claim_for(9.9, :sent)))
}

test "only another clerk decides on a claim, as it was sent" {
  (user_id, traveler_id) = (each("ann", "bo", "cy"), each("ann", "cy"))
  (status, decision) = (each(Status.all), each(Status.returned, Status.accepted))
  payable: miles.Payable = each(5.8, 9.9)
  decided = Claim {
    ..claim_for(payable, decision),
    history: [Event { status: decision, by: user_id, at: Moment.epoch() }],
  }

  expect is_allowed(user_id, status, db => db.claims.put(february_of(traveler_id), decided))
    == (user_id == "cy" and traveler_id == "ann" and status == :sent and payable == 5.8)
}

test "an accepted month never changes" {
  changed = claim_for(each(5.8, 9.9), each(Status.sent, Status.taken_back, Status.returned))
  expect not is_allowed(
    each("ann", "cy"),
    :accepted,
    db => db.claims.put(february_of("ann"), changed),
  )
}
