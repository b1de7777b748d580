// A traveler's lists, each with a base school and distances from home. No export here takes a
// traveler's id, so there's no way to ask for someone else's.
import calls { Edit }
import time { Date }
import server/backend { User }
import server/private_rows { Private }
import ../share/chart { Chart }
import ../share/home_form { HomeForm, form_of }
import ../share/mileage { Home }
import ./access
import ./home_lists { HomeLists }
import ./schools { no_such_school }
import ./state { State }

export query mine(user: User, db: State) -> HomeForm {
  form_of(access.own_lists(db, user).first, access.read_chart(db, user))
}

// The list that a day's editor works from.
export query in_force(user: User, db: State, date: Date) -> HomeForm {
  form_of(access.own_lists(db, user).on(date), access.read_chart(db, user))
}

export mutation save(user: User, edit db: State, change: Edit<HomeForm>) -> HomeForm {
  claim if succeeds {
    typed = change.over(mine(user, old db))
    access.own_lists(db, user).first == typed.home()
  }

  chart = access.read_chart(db, user)
  var lists = access.own_lists(db, user)
  lists.first = checked_home(change.over(form_of(lists.first, chart)), chart)
  db.homes.put(user.id, Private(user.id, lists))
  form_of(lists.first, chart)
}

export mutation add(user: User, edit db: State, start: Date, typed: HomeForm) {
  var lists = access.own_lists(db, user)
  check_free(lists, start)
  lists.dated[start] = checked_home(typed, access.read_chart(db, user))
  db.homes.put(user.id, Private(user.id, lists))
}

fn check_free(lists: HomeLists, start: Date) {
  if lists.dated.has(start) {
    fail calls.invalid("Another of your lists starts on that date.", field: "start")
  }
}

fn checked_home(typed: HomeForm, chart: Chart) -> Home {
  if typed.distances.any(line => chart.school(line.school_id) is none) { fail no_such_school() }
  home = typed.home()
  if home.base is none {
    fail calls.invalid("Choose your base school.", field: "base")
  }

  if home.commute() is none {
    fail calls.invalid("Enter the miles to your base school too.", field: "base")
  }

  home
}
