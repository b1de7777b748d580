// A traveler's base school and their distances from home. No export here takes a traveler's id, so
// there's no way to ask for someone else's.
import calls { Edit }
import server/backend { User }
import server/private_rows { Private }
import ../share/chart { Chart, DistanceTo }
import ../share/mileage { Home }
import ./access
import ./schools { no_such_school }
import ./state { State }

// A Home as its form has it, with a line for each school.
pub data HomeForm { base: Text?, distances: List<DistanceTo> }

export query mine(user: User, db: State) -> HomeForm {
  form_of(access.own_home(db, user), access.read_chart(db, user))
}

export mutation save(user: User, edit db: State, change: Edit<HomeForm>) -> HomeForm {
  chart = access.read_chart(db, user)
  typed = change.over(form_of(access.own_home(db, user), chart))
  home = home_of(typed, chart)
  db.homes.put(user.id, Private(user.id, home))
  form_of(home, chart)
}

fn form_of(home: Home, chart: Chart) -> HomeForm {
  distances = chart.schools.map(school => {
    DistanceTo { school_id: school.id, miles: home.distances.get(school.id) }
  })

  HomeForm { base: home.base, distances }
}

fn home_of(typed: HomeForm, chart: Chart) -> Home {
  var home = Home { base: typed.base }
  for line in typed.distances {
    if chart.school(line.school_id) is none { fail no_such_school() }
    if line.miles is some(miles) { home.distances[line.school_id] = miles }
  }

  if home.base is none {
    fail calls.invalid("Choose your base school.", field: "base")
  }

  if home.commute() is none {
    fail calls.invalid("Enter the miles to your base school too.", field: "base")
  }

  home
}
