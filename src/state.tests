// These tests break each rule in `State.rules` on purpose. The mutations never do, so nothing else
// would notice if a rule were weakened or removed.
import ./district { on }

// Ann and Bo are travelers, and Cy is a clerk.
fn is_allowed(user_id: Str, make_edit: fn(edit State)) -> Bool {
  role: Role = if user_id == "cy" { :clerk } else { :traveler }
  before = sample_state()
  var after = copy before, tx = saved_state.fake_tx(user_id, Moment.epoch(), role.rank())
  make_edit(edit after)
  saved_state.run_rules(before, after, edit tx)
  tx.broken_rule is none
}

fn sample_state() -> State {
  var db = State {}
  db.schools.insert("alder", SavedSchool { name: "Alder" })
  db.homes.insert("ann", Private("ann", Home { base: "alder" }))
  db
}

test "only a clerk can set someone else's name" {
  expect is_allowed(each("ann", "cy"), db => db.names.put("ann", "Ann"))
  expect not is_allowed("bo", db => db.names.put("ann", "Ann"))
}

test "only a clerk keeps the chart and the rates, and no school is deleted" {
  (id, school) = (each("alder", "birch"), SavedSchool { name: "Birch" })
  expect is_allowed("cy", db => db.schools.put(id, school))
  expect not is_allowed("ann", db => db.schools.put(id, school))
  expect not is_allowed("cy", db => db.schools.remove("alder"))
  expect is_allowed("cy", db => db.distances.put(("alder", "birch"), 4.0))
  expect not is_allowed("ann", db => db.distances.put(("alder", "birch"), 4.0))
  expect is_allowed("cy", db => db.rates.put(on("2027-01-01"), 0.725))
  expect not is_allowed("ann", db => db.rates.put(on("2027-01-01"), 0.725))
}

test "only I can change my distances from home" {
  expect is_allowed("ann", db => db.homes.put("ann", Private("ann", Home {})))
  other = each("bo", "cy")
  expect not is_allowed(other, db => db.homes.put("ann", Private(each("ann", other), Home {})))
  expect not is_allowed(other, db => db.homes.remove("ann"))
  expect not is_allowed("ann", db => db.homes.put("ann", Private(other, Home {})))
}

const visit: Day = Trip { stops: [:school("alder")] }

test "only I can change my days" {
  key = (Text("ann"), on("2027-02-10"))
  expect is_allowed("ann", db => db.days.put(key, visit))
  expect not is_allowed(each("bo", "cy"), db => db.days.put(key, visit))
}
