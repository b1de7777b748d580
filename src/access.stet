// Who may see and do what. Queries and mutations get their rows from these functions, and don't
// test the user themselves.
import time { Date, YearMonth }
import extra/text_order
import server/backend { Staff, User }
import server/private_rows { Private }
import ../share/chart { Chart, Pair, School }
import ./state { State }
import ../share/mileage { Home }
import ../share/trip { Trip }

// Everyone who is signed in may read the chart.
pub fn read_chart(db: State, _user: User) -> Chart {
  var schools = db.schools.all().to_list().map(((id, school)) => {
    School { id, name: school.name, is_closed: school.is_closed }
  })

  text_order.sort_by(edit schools, school => school.name)
  Chart { schools, distances: db.distances.all().to_map() }
}

// This is the only way into a private row. Nobody's role opens someone else's.
pub fn own<T>(user: User, stored: Private<T>) -> read T? {
  from stored

  claim if result is not none { stored.owner == user.id }

  stored.read(private_rows.read_as(user.id))
}

// It's blank until they've saved it.
pub fn own_home(db: State, user: User) -> Home {
  stored = db.homes.get(user.id) else return Home {}
  own(user, stored) else panic("a home is saved under its owner's id")
}

// It has no stops if nothing is saved for that date.
pub fn own_trip(db: State, user: User, date: Date) -> Trip {
  db.days.get((user.id, date)) else Trip {}
}

// They're in the order of their dates.
pub fn own_trips_in(db: State, user: User, month: YearMonth) -> List<(Date, Trip)> {
  days = db.days.all().from((user.id, month.first_day())).through((user.id, month.last_day()))
  days.map(row => (row.key().1, row.value()))
}

// The newest come first.
pub fn latest_own_trips(db: State, user: User, limit: Int) -> List<Trip> {
  db.days.all().under(user.id).reversed().limit(limit).map(row => row.value())
}

// This is all that a clerk learns of days that haven't been sent. It doesn't say whose, or when.
pub fn is_driven(db: State, _clerk: Staff, pair: Pair) -> Bool {
  db.days.count_by(it => it.school_pair, pair) > 0
}

// Returns why a traveler may not save their day for `date`, or none if they may.
pub fn day_refusal(date: Date, today: Date) -> Text? {
  if date > today { "That day hasn't come yet." } else { none }
}
