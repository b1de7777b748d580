// What a claim should say, in terms of the saved rows. It's only for proofs, and is written from
// the brief. Keep it apart from the code that works out a month, so that one slip can't change
// both.
import time { Date, YearMonth }
import server/private_rows
import ../share/chart { Chart, Pair }
import ../share/mileage { Home, Leg, Stop, legs_of }
import ../share/money { Rate }
import ../share/statement { ClaimedDay, Statement }
import ../share/trip { Trip }
import ../share/worksheet { worked_day }
import ./home_lists { HomeLists }
import ./state { Claim, State }

// It follows its month's accepted claims. It has each of the traveler's saved days in that month
// that none of those has, and no other day. Each is worked out from the list in force on its date.
pub spec fn is_owed(statement: Statement, db: State, traveler_id: Text) -> Bool {
  // The clerk sees all of a Statement, so a new field won't compile until it's listed here.
  Statement { month, number, days, rate } = statement
  lists = saved_lists(db, traveler_id)
  is_current(db, traveler_id, month, number)
    and is_rate_for(rate, db, month)
    and every day in days {
      not is_claimed_before(db, traveler_id, month, number, day.date)
        and db.days.row((traveler_id, day.date)) is some(trip)
        and is_owed_for(day, trip, db, lists.on(day.date))
    }
    and every date: Date {
      if is_unclaimed(db, traveler_id, month, number, date) {
        any day in days { day.date == date }
      }
    }
}

// It's the first of the month's numbers that no accepted claim has.
pub spec fn is_current(db: State, traveler_id: Text, month: YearMonth, number: Int) -> Bool {
  number >= 1
    and db.claims.row((traveler_id, month.first_day(), number))?.status != :accepted
    and every earlier in 1..number {
      db.claims.row((traveler_id, month.first_day(), earlier))?.status == :accepted
    }
}

pub spec fn is_claimed_before(
  db: State,
  traveler_id: Text,
  month: YearMonth,
  number: Int,
  date: Date,
) -> Bool {
  any earlier in 1..number {
    db.claims.row((traveler_id, month.first_day(), earlier))?.statement.has_date(date) == true
  }
}

// No accepted claim has that date, and none for its month is waiting.
pub spec fn is_free(db: State, traveler_id: Text, date: Date) -> Bool {
  month = date.year_month()
  any number: Int {
    is_current(db, traveler_id, month, number)
      and db.claims.row((traveler_id, month.first_day(), number))?.status != :sent
      and not is_claimed_before(db, traveler_id, month, number, date)
  }
}

// A day is saved for that date of the month, and no claim before `number` has it.
pub spec fn is_unclaimed(
  db: State,
  traveler_id: Text,
  month: YearMonth,
  number: Int,
  date: Date,
) -> Bool {
  date.year_month() == month
    and db.days.row((traveler_id, date)) is not none
    and not is_claimed_before(db, traveler_id, month, number, date)
}

// Beside its statement, it has only distances between schools, and what the rules allow in a
// history.
pub spec fn adds_nothing_from_home(saved: Claim, db: State) -> Bool {
  // A clerk's query may show any of a Claim, so a new field won't compile until it's listed here.
  Claim { status: _, statement: _, distances, history: _ } = saved
  every pair, miles in distances { db.distances.row(pair) == miles }
}

// That claim has a day, and no distance that it needs is missing.
pub spec fn is_complete(db: State, traveler_id: Text, month: YearMonth, number: Int) -> Bool {
  any date: Date { is_unclaimed(db, traveler_id, month, number, date) } and every date: Date {
    if is_unclaimed(db, traveler_id, month, number, date)
        and db.days.row((traveler_id, date)) is some(trip) {
      payable_tenths(trip.route(), db, saved_lists(db, traveler_id).on(date)) is not none
    }
  }
}

// A day pays its route less one round trip to the base school, and never less than zero.
pub spec fn is_owed_for(day: ClaimedDay, trip: Trip, db: State, home: Home) -> Bool {
  home.base is some(base)
    and day.base == place_name(:school(base), db)
    and day.note == trip.note
    and day.stops == names_of(trip.route(), db)
    and day.payable.units == payable_tenths(trip.route(), db, home)
}

// It's none if a distance is missing.
pub spec fn payable_tenths(route: [Stop], db: State, home: Home) -> Int? {
  opaque
  base = home.base else return none
  one_way = home.distances.get(base) else return none
  legs = legs_of(route)
  if legs.any(leg => tenths(leg, db, home) is none) { return none }
  max(0, legs.sum(leg => tenths(leg, db, home) else 0) - 2 * one_way.units)
}

pub spec fn names_of(route: [Stop], db: State) -> List<Text> {
  route.map(stop => place_name(stop, db))
}

// A rate holds from its month until the next rate's.
pub spec fn is_rate_for(rate: Rate?, db: State, month: YearMonth) -> Bool {
  first = month.first_day()
  if rate is none {
    every start: Date {
      if start <= first { db.rates.row(start) is none }
    }
  } else {
    any start: Date {
      start <= first and db.rates.row(start) == rate and every later: Date {
        if start < later <= first { db.rates.row(later) is none }
      }
    }
  }
}

pub spec fn saved_lists(db: State, traveler_id: Text) -> HomeLists {
  stored = db.homes.row(traveler_id) else return HomeLists {}
  stored.read(private_rows.read_as(traveler_id)) else HomeLists {}
}

spec fn tenths(leg: Leg, db: State, home: Home) -> Int? {
  match (leg.from, leg.to) {
    (:home, :home) => 0
    (:home, :school(id)) | (:school(id), :home) => home.distances.get(id)?.units
    (:school(one), :school(other)) if one == other => 0
    (:school(one), :school(other)) if one < other => db.distances.row((one, other))?.units
    (:school(one), :school(other)) => db.distances.row((other, one))?.units
  }
}

spec fn place_name(stop: Stop, db: State) -> Text {
  if stop is :school(id) { db.schools.row(id)?.name else "Unknown school" } else { "Home" }
}

// ## The link to the code

pub spec fn is_saved_chart(chart: Chart, db: State) -> Bool {
  every pair: Pair { chart.distances.get(pair) == db.distances.row(pair) }
    and every id: Text { chart.school(id)?.name == db.schools.row(id)?.name }
}

pub proof fn worked_day_is_owed(date: Date, trip: Trip, chart: Chart, home: Home, db: State) {
  require is_saved_chart(chart, db)
  claim if worked_day(date, trip, chart, home) returns day {
    day.stops == names_of(trip.route(), db)
      and day.figures?.payable.units == payable_tenths(trip.route(), db, home)
  }

  prove every leg in legs_of(trip.route()) {
    leg.miles(chart, home)?.units == tenths(leg, db, home)
  }
}
