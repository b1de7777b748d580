// What a traveler ticks for one day.
import json { Json }
import ./chart { Chart, Pair, pair_of }
import ./home_form { Period }
import ./mileage { Home, Stop, legs_of }

pub const max_stops = 40

pub type Stops = List<Stop> where it.size <= max_stops, "A day can have up to 40 stops."
pub type Note = Text where it.char_count() <= 300, "Keep this to 300 characters."

// `stops` are those between leaving home and getting back, and may include a call at home.
pub data Trip { from_home: Bool = true, stops: Stops = [], to_home: Bool = true, note: Note = "" }

// All of a day is its traveler's to see and set. Whose it is, and when, are in its key.
pub Trip is Json

pub fn Trip.route(self) -> List<Stop> {
  claim result == match (@from_home, @to_home) {
    (true, true) => [Stop.home] + @stops + [Stop.home]
    (true, false) => [Stop.home] + @stops
    (false, true) => @stops + [Stop.home]
    (false, false) => @stops
  }

  var route = List<Stop>()
  if @from_home { route.push(:home) }
  route.extend(@stops)
  if @to_home { route.push(:home) }
  route
}

// The distances between schools that this day needs, each once.
pub fn Trip.school_pairs(self) -> List<Pair> {
  var pairs = List<Pair>()
  for leg in legs_of(@stops) {
    (:school(one), :school(other)) = (leg.from, leg.to) else continue
    pair = pair_of(one, other)
    if not pairs.has(pair) { pairs.push(pair) }
  }

  pairs
}

// Returns why this can't be saved as a day, or none if it can.
pub fn Trip.problem(self) -> Str? {
  route = @route()
  if route.all(stop => stop is :home) { return "Tick at least one school." }
  if route.size < 2 {
    return "A route needs two stops. Tick another, or start from home."
  }

  if legs_of(route).any(leg => leg.from == leg.to) {
    return "The same stop comes twice in a row. Remove one of them."
  }

  none
}

pub fn stop_name(stop: Stop, chart: Chart) -> Text {
  claim result == if stop is :school(id) { chart.name_of(id) } else { "Home" }

  match stop {
    :home => "Home"
    :school(id) => chart.name_of(id)
  }
}

// Something that has to be entered before a day can be worked out. The period says which list lacks
// it.
pub type Gap = no_base(Period) | from_home(Period, Text) | between(Pair)

// Lists each gap once.
pub fn gaps_in(route: [Stop], chart: Chart, home: Home, period: Period) -> List<Gap> {
  var gaps = List<Gap>()
  if home.commute() is none { gaps.push(:no_base(period)) }
  for leg in legs_of(route) {
    if leg.miles(chart, home) is not none { continue }
    gap: Gap = match (leg.from, leg.to) {
      (:school(one), :school(other)) => :between(pair_of(one, other))
      (:home, :school(id)) | (:school(id), :home) => :from_home(period, id)
      (:home, :home) => continue
    }

    if not gaps.has(gap) { gaps.push(gap) }
  }

  gaps
}
