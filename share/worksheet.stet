// A month's days with all of their figures, as only their traveler sees them.
import time { Date }
import ./chart { Chart }
import ./mileage { Figures, Home, hides_home, work_out }
import ./miles { Miles }
import ./trip { Trip, stop_name }

// `stops` has the names of the whole route. `figures` is none while a distance is missing.
pub data WorkedDay {
  key date: Date,
  stops: List<Text>,
  note: Text,
  figures: Figures?,
  may_reveal_home: Bool,
}

pub fn worked_day(date: Date, trip: Trip, chart: Chart, home: Home) -> WorkedDay {
  route = trip.route()
  WorkedDay {
    date,
    stops: route.map(stop => stop_name(stop, chart)),
    note: trip.note,
    figures: work_out(route, chart, home),
    may_reveal_home: not hides_home(route),
  }
}

// What the commute took off. That's less than the commute on a day that was shorter.
pub fn deducted(day: Figures) -> Miles { day.driven - day.payable }
