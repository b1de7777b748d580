// Who may see and do what. Queries and mutations get their rows from these functions, and don't
// test the user themselves.
import calls
import time { Date, YearMonth }
import extra/text_order
import server/backend { Staff, User }
import server/private_rows { Private }
import ../share/chart { Chart, Pair, School }
import ./state { Claim, State, Worksheet, claim_key }
import ../share/mileage { Home }
import ../share/trip { Trip }
import ../share/statement { is_locked }

// Everyone who is signed in may read the chart.
pub fn read_chart(db: State, _user: User) -> Chart {
  var schools = db.schools.all().to_list().map(((id, school)) => {
    School { id, name: school.name, is_closed: school.is_closed }
  })

  text_order.sort_by(edit schools, school => school.name)
  Chart { schools, distances: db.distances.all().to_map() }
}

// This is the only way into a private row. Nobody's role opens someone else's.
pub fn own<T>(user: User, stored: Private<T>) -> read T? {
  from stored

  claim if result is not none { stored.owner == user.id }

  stored.read(private_rows.read_as(user.id))
}

// It's blank until they've saved it.
pub fn own_home(db: State, user: User) -> Home {
  stored = db.homes.get(user.id) else return Home {}
  own(user, stored) else panic("a home is saved under its owner's id")
}

// It has no stops if nothing is saved for that date.
pub fn own_trip(db: State, user: User, date: Date) -> Trip {
  db.days.get((user.id, date)) else Trip {}
}

// They're in the order of their dates.
pub fn own_trips_in(db: State, user: User, month: YearMonth) -> List<(Date, Trip)> {
  days = db.days.all().from((user.id, month.first_day())).through((user.id, month.last_day()))
  days.map(row => (row.key().1, row.value()))
}

// The newest come first.
pub fn latest_own_trips(db: State, user: User, limit: Int) -> List<Trip> {
  db.days.all().under(user.id).reversed().limit(limit).map(row => row.value())
}

// This is all that a clerk learns of days that haven't been sent. It doesn't say whose, or when.
pub fn is_driven(db: State, _clerk: Staff, pair: Pair) -> Bool {
  db.days.count_by(it => it.school_pair, pair) > 0
}

pub fn own_claim(db: State, user: User, month: YearMonth) -> Claim? {
  db.claims.get(claim_key(user.id, month))
}

// This is for a month that has been sent.
pub fn own_worksheet(db: State, user: User, month: YearMonth) -> Worksheet {
  stored = db.worksheets.get(claim_key(user.id, month)) else panic("sending saves a worksheet")
  own(user, stored) else panic("a worksheet is saved under its owner's id")
}

// Returns why a traveler may not change their month, or none if they may.
fn month_refusal(db: State, user: User, month: YearMonth) -> Text? {
  name = "{time.month_names[month.month - 1]} {month.year}"
  match own_claim(db, user, month)?.status {
    some(:sent) => "{name} is with the clerk. Take it back if you need to change it."
    some(:accepted) => "{name} has been accepted, so it can't change."
    else => none
  }
}

pub fn check_unlocked(db: State, user: User, month: YearMonth) {
  if month_refusal(db, user, month) is some(reason) { fail calls.forbidden(reason) }
}

// Returns why a traveler may not save their day for `date`, or none if they may.
pub fn day_refusal(db: State, user: User, date: Date, today: Date) -> Text? {
  if date > today {
    "That day hasn't come yet."
  } else {
    month_refusal(db, user, date.year_month())
  }
}
