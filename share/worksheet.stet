// A month's days with all of their figures, as only their traveler sees them.
import time { Date }
import ./chart { Chart }
import ./mileage { Figures, Home, hides_home, work_out }
import ./miles { Miles }
import ./trip { Trip, stop_name }

// `stops` has the names of the whole route. `figures` is none while a distance is missing.
// `base` is the base school's name, which the earliest worksheets were saved without.
pub data WorkedDay {
  key date: Date,
  base: Text? = none,
  stops: List<Text>,
  note: Text,
  figures: Figures?,
  may_reveal_home: Bool,
}

pub fn worked_day(date: Date, trip: Trip, chart: Chart, home: Home) -> WorkedDay {
  claim result.date == date and result.note == trip.note
  claim result.base == home.base.map(id => chart.name_of(id))
  claim result.stops == trip.route().map(stop => stop_name(stop, chart))
  claim result.figures == work_out(trip.route(), chart, home)

  // Its traveler is warned of every day that isn't proved to hide their distances from the chart.
  claim result.may_reveal_home == not hides_home(trip.route())

  route = trip.route()
  WorkedDay {
    date,
    base: home.base.map(id => chart.name_of(id)),
    stops: route.map(stop => stop_name(stop, chart)),
    note: trip.note,
    figures: work_out(route, chart, home),
    may_reveal_home: not hides_home(route),
  }
}

// No school is called "Home".
pub fn WorkedDay.starts_and_ends_at_home(self) -> Bool {
  @stops.first() == "Home" and @stops.last() == "Home"
}

// What the commute took off. That's less than the commute on a day that was shorter.
pub fn deducted(day: Figures) -> Miles { day.driven - day.payable }
