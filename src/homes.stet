// A traveler's base school and their distances from home. No export here takes a traveler's id, so
// there's no way to ask for someone else's.
import calls { Edit }
import server/backend { User }
import server/private_rows { Private }
import ../share/chart { Chart }
import ../share/home_form { HomeForm, form_of }
import ../share/mileage { Home }
import ./access
import ./schools { no_such_school }
import ./state { State }

export query mine(user: User, db: State) -> HomeForm {
  form_of(access.own_home(db, user), access.read_chart(db, user))
}

export mutation save(user: User, edit db: State, change: Edit<HomeForm>) -> HomeForm {
  claim if succeeds {
    typed = change.over(mine(user, old db))
    access.own_home(db, user) == typed.home()
  }

  chart = access.read_chart(db, user)
  typed = change.over(form_of(access.own_home(db, user), chart))
  home = checked_home(typed, chart)
  db.homes.put(user.id, Private(user.id, home))
  form_of(home, chart)
}

fn checked_home(typed: HomeForm, chart: Chart) -> Home {
  if typed.distances.any(line => chart.school(line.school_id) is none) { fail no_such_school() }
  home = typed.home()
  if home.base is none {
    fail calls.invalid("Choose your base school.", field: "base")
  }

  if home.commute() is none {
    fail calls.invalid("Enter the miles to your base school too.", field: "base")
  }

  home
}
