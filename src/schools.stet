// The clerk's list of schools, and the distances between them.
import calls { Edit }
import unicode
import server/backend { Staff, Tx, User }
import ../share/chart { Chart, DistanceTo, Pair, School, SchoolName, pair_of }
import ./access
import ./state { SavedSchool, State }

export query current(user: User, db: State) -> Chart { access.read_chart(db, user) }

export query one(clerk: Staff, db: State, id: Text) -> School {
  access.read_chart(db, User.of_staff(clerk)).school(id) else fail no_such_school()
}

// The distances that haven't been entered, and that hold up a claim which has yet to be sent.
export query needed(clerk: Staff, db: State) -> List<Pair> {
  ids = db.schools.all().keys()
  pairs = ids.flat_map(id => ids.filter(other => id < other).map(other => pair_of(id, other)))
  pairs.filter(pair => not db.distances.has(pair) and access.is_in_open_day(db, clerk, pair))
}

export mutation add(_clerk: Staff, edit db: State, edit tx: Tx, name: SchoolName) -> Text {
  id = tx.new_id()
  db.schools.insert(id, SavedSchool { name: free_name(db, id, name) })
  id
}

pub data Details { name: SchoolName, is_closed: Bool }

export mutation update(_clerk: Staff, edit db: State, id: Text, change: Edit<Details>) -> Details {
  saved = db.schools.get(id) else fail no_such_school()
  typed = change.over(Details { name: saved.name, is_closed: saved.is_closed })
  name = free_name(db, id, typed.name)
  db.schools.put(id, SavedSchool { name, is_closed: typed.is_closed })
  Details { name, is_closed: typed.is_closed }
}

// Saves the distances from one school to the others.
export mutation set_distances(
  clerk: Staff,
  edit db: State,
  id: Text,
  change: Edit<List<DistanceTo>>,
) -> List<DistanceTo> {
  if not db.schools.has(id) { fail no_such_school() }
  user = User.of_staff(clerk)
  for line in change.over(access.read_chart(db, user).distances_from(id)) {
    if line.school_id == id or not db.schools.has(line.school_id) { fail no_such_school() }
    pair = pair_of(id, line.school_id)
    if line.miles is some(miles) {
      db.distances.put(pair, miles)
    } else {
      db.distances.remove(pair)
    }
  }

  access.read_chart(db, user).distances_from(id)
}

pub fn no_such_school() -> calls.CallError { calls.not_found("There's no such school.") }

// Returns `typed` as a screen would show it, if no other stop on a route could be mistaken for it.
fn free_name(db: State, school_id: Str, typed: SchoolName) -> SchoolName {
  name = SchoolName.of(as_shown(typed)) else fail calls.invalid("Enter a name.", field: "name")
  name_key = unicode.name_key(name)
  if name_key == unicode.name_key("Home") {
    fail calls.invalid(
      "On a route, “Home” is the traveler's home. Choose another name.",
      field: "name",
    )
  }

  if db.schools.find(it => it.name, name_key) is some((other_id, _)) and other_id != school_id {
    fail calls.invalid("There's already a school with that name.", field: "name")
  }

  name
}

// A browser draws a run of spaces as one, and some characters as nothing.
fn as_shown(typed: Str) -> Text {
  var visible = ""
  for character in typed.chars {
    if not unicode.is_default_ignorable(character) { visible.push_char(character) }
  }

  unicode.words(visible).join(" ")
}
