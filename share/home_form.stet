// A Home as its owner's page has it. The saved type has no format, so no query can send one as it
// is.
import ./chart { Chart, DistanceTo }
import ./mileage { Home }

// There's a line for each school.
pub data HomeForm { base: Text?, distances: List<DistanceTo> }

pub fn form_of(home: Home, chart: Chart) -> HomeForm {
  distances = chart.schools.map(school => {
    DistanceTo { school_id: school.id, miles: home.distances.get(school.id) }
  })

  HomeForm { base: home.base, distances }
}

pub fn HomeForm.home(self) -> Home {
  var home = Home { base: @base }
  for line in @distances {
    if line.miles is some(miles) { home.distances[line.school_id] = miles }
  }

  home
}
