// Which of a traveler's dates can't be changed, and what they're told of that.
import calls
import time { Date, YearMonth }
import server/backend { User }
import ./numbering { current_number, dates_before }
import ./owed
import ./state { State, claim_key }

pub type Lock = in_accepted_claim | month_with_clerk

// Returns none if the date is free.
pub fn lock_on(db: State, traveler_id: Str, date: Date) -> Lock? {
  claim (result is none) == owed.is_free(db, traveler_id, date)

  month = date.year_month()
  if dates_before(db, traveler_id, month, current_number(db, traveler_id, month)).has(date) {
    :in_accepted_claim
  } else if is_waiting(db, traveler_id, month) {
    :month_with_clerk
  } else {
    none
  }
}

fn is_waiting(db: State, traveler_id: Str, month: YearMonth) -> Bool {
  number = current_number(db, traveler_id, month)
  db.claims.get(claim_key(traveler_id, month, number))?.status == :sent
}

// Returns why a traveler may not change or delete their day for `date`, or none if they may.
pub fn why_locked(db: State, user: User, date: Date) -> Text? {
  claim (result is none) == owed.is_free(db, user.id, date)

  match try lock_on(db, user.id, date) {
    :in_accepted_claim => "That day is in an accepted claim, so it can't change."
    :month_with_clerk => with_clerk(date.year_month())
  }
}

// Returns why a traveler may not save their day for `date`, or none if they may.
pub fn day_refusal(db: State, user: User, date: Date, today: Date) -> Text? {
  if date > today { "That day hasn't come yet." } else { why_locked(db, user, date) }
}

pub fn check_not_waiting(db: State, user: User, month: YearMonth) {
  if is_waiting(db, user.id, month) { fail calls.forbidden(with_clerk(month)) }
}

fn with_clerk(month: YearMonth) -> Text {
  name = "{time.month_names[month.month - 1]} {month.year}"
  "{name} is with the clerk. Take it back if you need to change it."
}
