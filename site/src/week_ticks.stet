// Which of the dates that a day can be repeated on are ticked.
import ../../src/days { DatedTrip }
import ../../src/repeats { Week }

// A tick is for a date just as it was then shown, so it goes for good once that date's day changes
// or it's locked.
pub helper week_ticks(weeks: [Week]) {
  var ticked = weeks.filter(week => week.lock is none and week.saved.trip.stops.is_empty())

  task drop_changed {
    restart on weeks

    @ticked.retain(week => weeks.has(week))
  }

  pub fn has(week: Week) -> Bool { @ticked.has(week) }

  // The dates after the last that's listed keep their ticks, but aren't saved.
  pub fn among(listed: [Week]) -> List<DatedTrip> {
    listed.filter(week => has(week)).map(week => week.saved)
  }

  pub fn set(week: Week, is_ticked: Bool) {
    @ticked.retain(it => it.saved.date != week.saved.date)
    if is_ticked and week.lock is none { @ticked.push(week) }
  }
}
