// A traveler's claims for a month are numbered from 1, and only the last can be unaccepted. These
// take anyone's id, so a query asks access.stet for them.
import time { Date, YearMonth }
import ./owed
import ./state { State, claim_key }

// The number of the claim that a new day would go into. All of those before it are accepted.
pub fn current_number(db: State, traveler_id: Str, month: YearMonth) -> Int {
  claim owed.is_current(db, traveler_id, month, result)

  var number = 1
  while db.claims.get(claim_key(traveler_id, month, number))?.status == :accepted { number += 1 }
  number
}

// The dates in a month's claims before `number`.
pub fn dates_before(db: State, traveler_id: Str, month: YearMonth, number: Int) -> List<Date> {
  claim every date: Date {
    result.has(date) == owed.is_claimed_before(db, traveler_id, month, number, date)
  }

  earlier = List.filled_by(number - 1, i => {
    db.claims.get(claim_key(traveler_id, month, i + 1))?.statement
      else panic("numbers have no gaps")
  })

  earlier.flat_map(statement => statement.days.map(day => day.date))
}
