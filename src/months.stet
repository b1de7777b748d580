// A traveler's view of their own months.
import time { YearMonth }
import server/backend { User }
import ../share/trip { Gap, gaps_in }
import ../share/worksheet { WorkedDay, worked_day }
import ./access
import ./state { State }
import ../share/money { Rate }
import ./rates { rate_in }

// `gaps` is what has to be entered before every day can be worked out.
pub data Month { days: List<WorkedDay>, gaps: List<Gap>, rate: Rate? }

export query one(user: User, db: State, month: YearMonth) -> Month {
  (chart, home) = (access.read_chart(db, user), access.own_home(db, user))
  trips = access.own_trips_in(db, user, month)
  Month {
    days: trips.map(((date, trip)) => worked_day(date, trip, chart, home)),
    gaps: gaps_in(trips.map(((_, trip)) => trip.route()), chart, home),
    rate: rate_in(db, month),
  }
}
