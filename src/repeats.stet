// Repeating a saved day every week. What it saves are ordinary days, with no link to the first.
import calls { Seen }
import time { Date }
import server/backend { Now, ServerZone, User }
import ../share/trip { Trip }
import ../share/weekly { last_date_problem, weeks_after }
import ./access
import ./days { DatedTrip }
import ./state { Day, State }

// `lock` says why that date can't be changed.
pub data Week { saved: DatedTrip, lock: Text? }

// `weeks` has every date that a last date could reach, whether or not it has come.
pub data Offer { day: DatedTrip, weeks: List<Week> }

export query offer(user: User, db: State, date: Date) -> Offer {
  weeks = weeks_after(date).map(later => {
    Week { saved: as_saved(db, user, later), lock: access.lock_on(db, user, later) }
  })

  Offer { day: as_saved(db, user, date), weeks }
}

// The repeated day and each ticked date, as the traveler saw them.
pub data Repeat { day: DatedTrip, ticked: List<DatedTrip> }

// Each date that was listed is in one of these.
pub data Outcome { saved: List<Date>, left: List<Date> }

// allow(mass-assignment): the trips are only compared.
export mutation save(
  user: User,
  edit db: State,
  now: Now,
  zone: ServerZone,
  seen: Seen<Repeat>,
  last: Date,
) -> Outcome {
  (from, ticked) = (seen.value.day.date, seen.value.ticked.map(it => it.date))
  if last_date_problem(from, last, zone.to_local(now).date) is some(why) { fail calls.invalid(why) }
  if ticked.is_empty() { fail calls.invalid("Tick at least one date.") }
  listed = weeks_after(from).filter(date => date <= last)
  if not ticked.all(date => listed.has(date)) { fail calls.invalid("That date isn't listed.") }

  current = Repeat {
    day: as_saved(db, user, from),
    ticked: ticked.map(date => as_saved(db, user, date)),
  }

  seen.check_unchanged(current, message: changed)
  day = db.days.get((user.id, from)) else fail calls.not_found("There's no day to repeat.")
  for date in ticked {
    if access.lock_on(db, user, date) is some(why) { fail calls.forbidden(why) }
  }

  saved = listed.filter(date => ticked.has(date))
  for date in saved { db.days.put((user.id, date), Day(Trip { ..day, note: "" })) }
  Outcome { saved, left: listed.filter(date => not ticked.has(date)) }
}

const changed = "This day or a ticked date has changed, so nothing was saved. Check the list again."

fn as_saved(db: State, user: User, date: Date) -> DatedTrip {
  DatedTrip { date, trip: access.own_trip(db, user, date) }
}
