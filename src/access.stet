// Who may see and do what. Queries and mutations get their rows from these functions, and don't
// test the user themselves.
import extra/text_order
import server/backend { User }
import ../share/chart { Chart, School }
import ./state { State }

// Everyone who is signed in may read the chart.
pub fn read_chart(db: State, _user: User) -> Chart {
  var schools = db.schools.all().to_list().map(((id, school)) => {
    School { id, name: school.name, is_closed: school.is_closed }
  })

  text_order.sort_by(edit schools, school => school.name)
  Chart { schools, distances: db.distances.all().to_map() }
}
