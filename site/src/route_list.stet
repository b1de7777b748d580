// A day's stops with the miles to each, which can be put in another order or removed.
import icons { Icon }
import extra/sortable { Sortable }
import ../../share/chart { Chart }
import ../../share/mileage { Home, Leg, Stop }
import ../../share/trip { Trip, stop_name }
import ./words { miles_text }

// `id` tells a second visit from the first, and stays with a row that's moved past other schools.
data Visit { id: Text, index: Size, name: Text, miles: Text }

fn visits_of(trip: Trip, chart: Chart, home: Home) -> List<Visit> {
  var visits = List<Visit>()
  var previous: Stop? = if trip.from_home { :home } else { none }
  for index, stop in trip.stops {
    name = stop_name(stop, chart)
    earlier_visits = trip.stops[..index].count(other => other == stop)
    miles = leg_text(previous, stop, chart, home)
    visits.push(Visit { id: "{earlier_visits} {name}", index, name, miles })
    previous = stop
  }

  visits
}

// It's blank if there's nowhere to come from.
pub fn leg_text(from: Stop?, to: Stop, chart: Chart, home: Home) -> Text {
  start = from else return ""
  miles = Leg { from: start, to }.miles(chart, home) else return "? mi"
  "{miles_text(miles)} mi"
}

pub view RouteList(trip: Trip, chart: Chart, home: Home, on.change: List<Stop>) {
  fn move(from: Size, to: Size) {
    var stops: List<Stop> = copy trip.stops
    moved = stops.remove(from)
    stops.insert(to, moved)
    on.change(stops)
  }

  fn remove(index: Size) {
    var stops: List<Stop> = copy trip.stops
    _ = stops.remove(index)
    on.change(stops)
  }

  <Sortable
    class="visits"
    items={visits_of(trip, chart, home)}
    id={visit => visit.id}
    name={visit => visit.name}
    label="Stops"
    on.move={move(value.from.index, value.to.index)}
  >
    view row(visit) {
      <span class="tick">"{visit.index + 1}"</span>
      <span class="visit-name">{visit.name}</span>
      <span class="leg">{visit.miles}</span>
      <button
        type="button"
        class="ghost icon small"
        aria-label="Remove stop {visit.index + 1}, {visit.name}"
        on.click={remove(visit.index)}
      >
        <Icon name={icons.x}/>
      </button>
    }
  </Sortable>
}
