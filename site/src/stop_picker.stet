// The tiles that a traveler ticks, in the order of their visits.
import ../../share/chart { Chart }
import ../../share/mileage { Stop }
import ../../share/trip { max_stops }

pub view StopPicker(chart: Chart, base: Text?, stops: [Stop], on.change: List<Stop>) {
  live closed = chart.schools.filter(school => school.is_closed)

  <div class="tiles">
    for school in chart.open_schools() {
      <Tile
        stop={:school(school.id)}
        name={school.name}
        hint={if base == school.id { "Your base" } else { "" }}
        stops={stops}
        on.change={on.change(value)}
      />
    }
    if not stops.is_empty() {
      <Tile
        stop={:home}
        name="Home"
        hint="Between schools"
        stops={stops}
        on.change={on.change(value)}
      />
    }
  </div>
  if not @closed.is_empty() {
    <details>
      <summary>"Closed schools"</summary>
      <div class="tiles">
        for school in @closed {
          <Tile
            stop={:school(school.id)}
            name={school.name}
            stops={stops}
            on.change={on.change(value)}
          />
        }
      </div>
    </details>
  }
}

view Tile(stop: Stop, name: Str, hint: Str = "", stops: [Stop], on.change: List<Stop>) {
  live places = places_of(stop, stops)

  <button
    type="button"
    class="plain tile"
    aria-label={name}
    aria-pressed={not @places.is_empty()}
    disabled={stops.size >= max_stops and stops.last() != stop}
    on.click={on.change(after_tick(stop, stops))}
  >
    <span class="tick">{@places.join(", ")}</span>
    <span>
      {name}
      if not hint.is_empty() { <small>{hint}</small> }
    </span>
  </button>
}

// A school can be visited again later, so only a tick on the latest stop takes it away.
fn after_tick(stop: Stop, stops: [Stop]) -> List<Stop> {
  var ticked: List<Stop> = copy stops
  if stops.last() == stop { _ = ticked.pop() } else { ticked.push(stop) }
  ticked
}

// Where `stop` comes in the day, counting from 1.
fn places_of(stop: Stop, stops: [Stop]) -> List<Text> {
  var places = List<Text>()
  for i, other in stops {
    if other == stop { places.push("{i + 1}") }
  }

  places
}
