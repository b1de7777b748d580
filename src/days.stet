// A traveler's days. Each is saved under their id and its date, so there's never a second for one
// date to take a second commute from, or to be paid twice.
import calls { Edit, Seen }
import time { Date }
import server/backend { Now, ServerZone, Tx, User }
import ../share/trip { Trip }
import ./access
import ./claims
import ./locks
import ./schools { no_such_school }
import ./state { Day, State }

// The date in the district's time zone, which the setting TZ gives.
export query today(_user: User, now: Now, zone: ServerZone) -> Date { zone.to_local(now).date }

// `trip` has no stops if nothing is saved for that date.
pub data DatedTrip { date: Date, trip: Trip }

// `recent` has routes that they've driven lately, to start a day from.
pub data DayToEdit { saved: DatedTrip, recent: List<Trip>, refusal: Text? }

export query to_edit(user: User, db: State, now: Now, zone: ServerZone, date: Date) -> DayToEdit {
  DayToEdit {
    saved: DatedTrip { date, trip: access.own_trip(db, user, date) },
    recent: distinct_routes(access.latest_own_trips(db, user, 30), 4),
    refusal: locks.day_refusal(db, user, date, zone.to_local(now).date),
  }
}

// allow(mass-assignment): a traveler sets all of their own trip.
export mutation save(
  user: User,
  edit db: State,
  now: Now,
  zone: ServerZone,
  date: Date,
  change: Edit<Trip>,
) -> Trip {
  // What was ticked is saved under its date, once that has come, and no other day changes.
  claim if succeeds {
    change.over(access.own_trip(old db, user, date)) == result
      and db.days.row((user.id, date)) == result
      and db.days.differs_only_at(old db.days, (user.id, date))
      and date <= zone.to_local(now).date
  }

  if locks.day_refusal(db, user, date, zone.to_local(now).date) is some(why) {
    fail calls.forbidden(why)
  }

  trip = change.over(access.own_trip(db, user, date))
  for stop in trip.stops {
    if stop is :school(id) and not db.schools.has(id) { fail no_such_school() }
  }

  if trip.problem() is some(problem) { fail calls.invalid(problem) }
  db.days.put((user.id, date), Day(trip))
  trip
}

// allow(mass-assignment): the trip is only compared.
export mutation delete(user: User, edit db: State, edit tx: Tx, seen: Seen<DatedTrip>) {
  spec key = (user.id, seen.value.date)
  claim if succeeds {
    db.days.row(key) is none and db.days.differs_only_at(old db.days, key)
  }

  date = seen.value.date
  if not db.days.has((user.id, date)) { return }
  if locks.why_locked(db, user, date) is some(why) { fail calls.forbidden(why) }
  seen.check_unchanged(DatedTrip { date, trip: access.own_trip(db, user, date) })
  db.days.remove((user.id, date))
  claims.take_back_if_emptied(edit db, user, tx.now, date.year_month())
}

fn distinct_routes(trips: [Trip], limit: Int) -> List<Trip> {
  var routes = List<Trip>()
  for trip in trips {
    route = Trip { ..trip, note: "" }
    if routes.size < limit and not routes.has(route) { routes.push(route) }
  }

  routes
}
