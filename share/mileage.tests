import ./chart { pair_of }

const alder = Stop.school("alder")
const birch = Stop.school("birch")
const cedar = Stop.school("cedar")

fn sample_chart() -> Chart {
  var distances = Map<(Text, Text), Distance>()
  distances[pair_of("alder", "birch")] = 4.0
  distances[pair_of("cedar", "birch")] = 5.2
  Chart { schools: [], distances }
}

// Her commute to Alder and back is 12 miles.
fn sample_home() -> Home {
  var home = Home { base: "alder" }
  home.distances["alder"] = 6.0
  home.distances["birch"] = 2.5
  home.distances["cedar"] = 10.1
  home
}

fn figures(route: [Stop]) -> Figures? { work_out(route, sample_chart(), sample_home()) }

test "a day pays its route, less one commute" {
  expect figures([:home, birch, cedar, :home])
    == Figures { driven: 17.8, commute: 12.0, payable: 5.8 }
  expect figures([:home, alder, birch, alder, :home])?.payable == 8.0
}

test "the commute comes off once, however often the route passes home" {
  expect figures([:home, cedar, :home, cedar, :home])?.payable == 28.4
}

test "a day that's shorter than the commute pays nothing" {
  expect figures([:home, birch, :home]) == Figures { driven: 5.0, commute: 12.0, payable: 0.0 }
}

test "the whole commute comes off a day that starts at a school" {
  expect figures([birch, cedar, :home])?.payable == 3.3
}

test "a missing distance is never taken for zero" {
  expect figures([:home, alder, cedar, :home]) is none
  expect figures([:home, :school("elm"), :home]) is none
  no_commute = Home { ..sample_home(), base: each(none, some("elm")) }
  expect work_out([:home, birch, :home], sample_chart(), no_commute) is none
}

test "only a route from home and back, with no call there between, hides where home is" {
  expect hides_home([:home, alder, :home]) and hides_home([:home, alder, birch, :home])
  expect not hides_home([alder, birch, :home]) and not hides_home([:home, alder, birch])
  expect not hides_home([:home, alder, :home, birch, :home]) and not hides_home([])
}
