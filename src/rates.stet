// The rate per mile. Each holds from its month until the next one's, so that December's claim gets
// December's rate even if it's sent in January.
import calls { Seen }
import time { Date, YearMonth }
import server/backend { Staff }
import ../share/money { Rate }
import ./owed
import ./state { State }

pub data RateFrom { month: YearMonth, rate: Rate }

// Returns none for a month before the first rate. Its claim is then for miles alone. This reads
// all of the rates, of which there's about one a year, since a proof can't follow a range of keys.
pub fn rate_in(db: State, month: YearMonth) -> Rate? {
  claim owed.is_rate_for(result, db, month)

  started = db.rates.all().to_list().filter(((start, _)) => start <= month.first_day())
  (latest, rate) = started.max_by(((start, _)) => start) else return none
  prove latest <= month.first_day() and db.rates.row(latest) == rate
  prove every later: Date {
    if latest < later <= month.first_day() { db.rates.row(later) is none }
  }

  rate
}

// The latest come first.
export query list(_clerk: Staff, db: State) -> List<RateFrom> {
  db.rates.all()
    .reversed()
    .map(row => RateFrom { month: row.key().year_month(), rate: row.value() })
}

export mutation add(_clerk: Staff, edit db: State, month: YearMonth, rate: Rate) {
  if db.rates.has(month.first_day()) {
    fail calls.invalid("A rate already starts in that month. Remove it first.", field: "month")
  }

  db.rates.insert(month.first_day(), rate)
}

export mutation remove(_clerk: Staff, edit db: State, seen: Seen<RateFrom>) {
  month = seen.value.month
  rate = db.rates.get(month.first_day()) else return
  seen.check_unchanged(RateFrom { month, rate })
  db.rates.remove(month.first_day())
}
