// Repeating a saved day every week. What it saves are ordinary days, with no link to the first.
import calls { Seen }
import time { Date }
import server/backend { Now, ServerZone, User }
import ../share/trip { Trip }
import ../share/weekly { is_weeks_after, last_date_problem, weeks_after }
import ./access
import ./days { DatedTrip }
import ./locks
import ./owed
import ./state { Day, State }

// `lock` says why that date can't be changed.
pub data Week { saved: DatedTrip, lock: Text? }

// `weeks` has every date that a last date could reach, whether or not it has come.
pub data Offer { day: DatedTrip, weeks: List<Week> }

export query offer(user: User, db: State, date: Date) -> Offer {
  // It has just the weekly dates, each with the day that's saved for it.
  claim succeeds and result.day.date == date and is_saved(result.day, db, user.id)
  claim if succeeds {
    every week in result.weeks {
      is_weeks_after(week.saved.date, date) and is_saved(week.saved, db, user.id)
    }
  }

  claim if succeeds {
    every later: Date {
      if is_weeks_after(later, date) {
        any week in result.weeks { week.saved.date == later }
      }
    }
  }

  weeks = weeks_after(date).map(later => week_on(db, user, later))
  Offer { day: as_saved(db, user, date), weeks }
}

pub fn week_on(db: State, user: User, date: Date) -> Week {
  Week { saved: as_saved(db, user, date), lock: locks.why_locked(db, user, date) }
}

// The repeated day and each ticked date, as the traveler saw them.
pub data Repeat { day: DatedTrip, ticked: List<DatedTrip> }

// Each date that was listed is in one of these.
pub data Outcome { saved: List<Date>, left: List<Date> }

// allow(mass-assignment): the trips are only compared.
export mutation save(
  user: User,
  edit db: State,
  now: Now,
  zone: ServerZone,
  seen: Seen<Repeat>,
  last: Date,
) -> Outcome {
  spec shown = seen.value

  // It works exactly when a date is ticked, each is listed and free to change, and nothing that the
  // traveler saw of those or of the repeated day has changed.
  claim succeeds
    == (last <= zone.to_local(now).date
      and last.day_number() <= shown.day.date.day_number() + 91
      and (old db).days.row((user.id, shown.day.date)) == shown.day.trip
      and not shown.ticked.is_empty()
      and every it in shown.ticked {
        is_weeks_after(it.date, shown.day.date)
          and it.date <= last
          and owed.is_free(old db, user.id, it.date)
          and is_saved(it, old db, user.id)
      })

  // Each ticked date gets the same stops, start and end, with no note.
  claim if succeeds {
    every it in shown.ticked {
      db.days.row((user.id, it.date)) == Trip { ..shown.day.trip, note: "" }
    }
  }

  // No day of anyone's changes unless this traveler ticked it, and saw what it replaces.
  claim if succeeds {
    every key: (Text, Date) {
      db.days.row(key) == (old db).days.row(key)
        or (key.0 == user.id
          and any it in shown.ticked { it.date == key.1 and is_saved(it, old db, user.id) })
    }
  }

  // No date changes that an accepted claim has, or whose month is with the clerk.
  claim if succeeds {
    every key: (Text, Date) {
      db.days.row(key) == (old db).days.row(key) or owed.is_free(old db, key.0, key.1)
    }
  }

  claim if succeeds { identical(db, State { ..old db, days: db.days }) }

  // The reply has the ticked dates, and apart from them the others that were listed.
  claim if succeeds {
    every date: Date {
      result.saved.has(date) == (any it in shown.ticked { it.date == date })
        and result.left.has(date)
          == (is_weeks_after(date, shown.day.date) and date <= last and not result.saved.has(date))
    }
  }

  (from, ticked) = (seen.value.day.date, seen.value.ticked.map(it => it.date))
  if last_date_problem(from, last, zone.to_local(now).date) is some(why) { fail calls.invalid(why) }
  if ticked.is_empty() { fail calls.invalid("Tick at least one date.") }
  listed = weeks_after(from).filter(date => date <= last)
  if not ticked.all(date => listed.has(date)) { fail calls.invalid("That date isn't listed.") }

  current = Repeat {
    day: as_saved(db, user, from),
    ticked: ticked.map(date => as_saved(db, user, date)),
  }

  seen.check_unchanged(current, message: changed)
  day = db.days.get((user.id, from)) else fail calls.not_found("There's no day to repeat.")

  // This has each date once, however often a caller names it.
  saved = listed.filter(date => ticked.has(date))
  prove every date: Date {
    saved.has(date) == (any it in shown.ticked { it.date == date })
  }

  for i, date in saved {
    invariant every earlier in saved[..i] { owed.is_free(db, user.id, earlier) }

    if locks.why_locked(db, user, date) is some(why) { fail calls.forbidden(why) }
  }

  repeated = Day(Trip { ..day, note: "" })
  for i, date in saved {
    invariant every key: (Text, Date) {
      db.days.row(key)
        == if key.0 == user.id and saved[..i].has(key.1) {
          some(repeated)
        } else {
          (old db).days.row(key)
        }
    }

    db.days.put((user.id, date), repeated)
  }

  Outcome { saved, left: listed.filter(date => not ticked.has(date)) }
}

const changed = "This day or a ticked date has changed, so nothing was saved. Check the list again."

fn as_saved(db: State, user: User, date: Date) -> DatedTrip {
  DatedTrip { date, trip: access.own_trip(db, user, date) }
}

// A date with no day is shown with no stops.
spec fn is_saved(shown: DatedTrip, db: State, traveler_id: Text) -> Bool {
  shown.trip == (db.days.row((traveler_id, shown.date)) else Trip {})
}
