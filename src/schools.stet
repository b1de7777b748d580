// The clerk's list of schools.
import calls
import unicode
import server/backend { Staff, Tx, User }
import ../share/chart { Chart, SchoolName }
import ./access
import ./state { SavedSchool, State }

export query current(user: User, db: State) -> Chart { access.read_chart(db, user) }

export mutation add(_clerk: Staff, edit db: State, edit tx: Tx, name: SchoolName) -> Text {
  id = tx.new_id()
  db.schools.insert(id, SavedSchool { name: free_name(db, id, name) })
  id
}

// Returns `typed` without its outer spaces, if no other stop on a route could be mistaken for it.
fn free_name(db: State, school_id: Str, typed: SchoolName) -> SchoolName {
  name = SchoolName.of(unicode.trim(typed)) else fail calls.invalid("Enter a name.", field: "name")
  name_key = unicode.name_key(name)
  if name_key == unicode.name_key("Home") {
    fail calls.invalid(
      "On a route, “Home” is the traveler's home. Choose another name.",
      field: "name",
    )
  }

  if db.schools.find(it => it.name, name_key) is some((other_id, _)) and other_id != school_id {
    fail calls.invalid("There's already a school with that name.", field: "name")
  }

  name
}
