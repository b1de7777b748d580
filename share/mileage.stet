// What a day's route pays. The server works out claims with this, and the page uses it to show a
// traveler the figures while they tick their stops.
import server/store
import ./chart { Chart }
import ./miles { Distance, Miles, Payable }

pub type Stop = home | school(Text)
pub data Leg { from: Stop, to: Stop }

// One of a traveler's lists: a base school, and the distances from home, by school id.
pub data Home { base: Text? = none, distances: Map<Text, Distance> = Map() }
pub Home is store.Row

// All but `payable` would tell a reader how far away the traveler lives.
pub data Figures { driven: Miles, commute: Miles, payable: Payable }

pub fn legs_of(route: [Stop]) -> List<Leg> {
  claim result.size == max(0, route.size - 1)
  claim every i in 0..result.size { result[i] == Leg { from: route[i], to: route[i + 1] } }

  List.filled_by(max(0, route.size - 1), i => Leg { from: route[i], to: route[i + 1] })
}

// Returns none if that distance hasn't been entered.
pub fn Leg.miles(self, chart: Chart, home: Home) -> Distance? {
  claim if @from is :home and @to is :home { result == 0 }
  claim if @from is :home and @to is :school(id) { result == home.distances.get(id) }
  claim if @from is :school(id) and @to is :home { result == home.distances.get(id) }
  claim if @from is :school(one) and @to is :school(other) { result == chart.between(one, other) }

  match (@from, @to) {
    (:home, :home) => 0
    (:home, :school(id)) | (:school(id), :home) => home.distances.get(id)
    (:school(one), :school(other)) => chart.between(one, other)
  }
}

// The usual round trip to the base school.
pub fn Home.commute(self) -> Miles? {
  claim (result is not none) == (@base is some(base) and @distances.has(base))

  one_way: Miles = try @distances.get(try @base)
  one_way * 2
}

// Returns none unless every distance that the day needs has been entered.
pub fn work_out(route: [Stop], chart: Chart, home: Home) -> Figures? {
  spec has_every_leg = legs_of(route).all(leg => leg.miles(chart, home) is not none)
  claim (result is not none) == (home.commute() is not none and has_every_leg)
  claim if result is some(day) {
    day.driven.units == legs_of(route).sum(leg => tenths(leg, chart, home))
      and home.base is some(base)
      and home.distances.get(base) is some(one_way)
      and day.commute.units == 2 * one_way.units
      and day.payable.units == max(0, day.driven.units - day.commute.units)
  }

  // Nobody is paid for more than they drove, or loses more than one commute.
  claim if result is some(day) { day.driven - day.commute <= day.payable <= day.driven }

  commute = try home.commute()
  var driven: Miles = 0
  for leg in legs_of(route) { driven += try leg.miles(chart, home) }
  Figures { driven, commute, payable: if driven > commute { driven - commute } else { 0 } }
}

spec fn tenths(leg: Leg, chart: Chart, home: Home) -> Int { leg.miles(chart, home)?.units else 0 }

// The commute has two legs from home. On a route that has two as well, they cancel, and the payable
// miles and the chart give only differences between distances from home. On any other they may give
// a distance itself. Someone who also has a map can place a home from a few differences
// (README.md).
pub fn hides_home(route: [Stop]) -> Bool {
  claim result
    == (route.size >= 3
      and every i, stop in route { (stop is :home) == (i == 0 or i == route.size - 1) })

  route.size >= 3
    and route[0] is :home
    and route[route.size - 1] is :home
    and route[1..route.size - 1].all(stop => stop is not :home)
}

// ## What travelers and the district rely on

// Driving to the base school and back pays nothing.
pub proof fn ordinary_commute_is_not_paid(base: Text, chart: Chart, home: Home) {
  require home.base == base and home.distances.has(base)
  claim work_out([:home, :school(base), :home], chart, home)?.payable == 0
}

// A visit from the base school is paid in full, wherever the traveler lives.
pub proof fn visit_from_base_is_paid(base: Text, other: Text, chart: Chart, home: Home) {
  require home.base == base and home.distances.has(base)
  claim if chart.between(base, other) is some(one_way) {
    work_out(
      [:home, :school(base), :school(other), :school(base), :home],
      chart,
      home,
    )?.payable.units == 2 * one_way.units
  }
}

// Going out again after getting home doesn't cost a second commute.
pub proof fn second_outing_is_paid(base: Text, other: Text, chart: Chart, home: Home) {
  require home.base == base and home.distances.has(base)
  claim if home.distances.get(other) is some(one_way) {
    work_out([:home, :school(base), :home, :school(other), :home], chart, home)?.payable.units
      == 2 * one_way.units
  }
}

// Someone who lives any distance farther from every school is paid just the same for such a route.
pub proof fn hidden_home_could_be_anywhere(
  route: [Stop],
  chart: Chart,
  near: Home,
  far: Home,
  extra: Int,
) {
  require hides_home(route) and near.base == far.base
  require every id: Text {
    match (near.distances.get(id), far.distances.get(id)) {
      (some(shorter), some(longer)) => longer.units == shorter.units + extra
      (none, none) => true
      else => false
    }
  }

  claim work_out(route, chart, near)?.payable == work_out(route, chart, far)?.payable
}
