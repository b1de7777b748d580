import ./mileage { work_out }

const alder = Stop.school("alder")
const birch = Stop.school("birch")

test "a route starts and ends at home, unless that's switched off" {
  expect Trip { stops: [alder, birch] }.route() == [:home, alder, birch, :home]
  expect Trip { stops: [alder], from_home: false }.route() == [alder, :home]
  expect Trip { stops: [alder], to_home: false }.route() == [:home, alder]
}

test "a day needs a school and somewhere to drive" {
  expect Trip {}.problem() == "Tick at least one school."
  expect Trip { stops: [alder], from_home: false, to_home: false }.problem() is not none
  expect Trip { stops: each([alder, alder], [alder, :home]) }.problem() is not none
  expect Trip { stops: [alder, :home, alder] }.problem() is none
}

type Place = home | alder | birch | cedar

test "a gap is listed exactly when a day can't be worked out" (
  places: List<Place>,
  base: Place?,
  from_home: List<Place>,
  between: List<(Place, Place)>,
) {
  route = places.map(place => if place is :home { Stop.home } else { Stop.school(place.name) })
  var home = Home { base: base.map(place => Text(place.name)) }
  for place in from_home { home.distances[place.name] = 3.0 }
  var chart = Chart { schools: [], distances: Map() }
  for (one, other) in between { chart.distances[pair_of(one.name, other.name)] = 2.0 }
  period = Period { start: none, next_start: none }
  expect gaps_in(route, chart, home, period).is_empty()
    == (work_out(route, chart, home) is not none)
}
