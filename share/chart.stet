// The district's schools, and the distances between them.
import ./miles { Distance }

pub type SchoolName = Text
  where not it.is_blank() and it.char_count() <= 60, "Enter a name of up to 60 characters."

// A school is closed and never deleted, since old days still name it.
pub data School { key id: Text, name: SchoolName, is_closed: Bool }

// Two schools' ids, with the lesser first, so that a distance is the same in both directions.
pub type Pair = (Text, Text)

pub fn pair_of(one: Str, other: Str) -> Pair {
  if one <= other { (one, other) } else { (other, one) }
}

// The schools are in the order of their names.
pub data Chart { schools: List<School>, distances: Map<Pair, Distance> }

pub fn Chart.school(self, id: Str) -> School? { @schools.first_where(school => school.id == id) }

pub fn Chart.open_schools(self) -> List<School> { @schools.filter(school => not school.is_closed) }

pub fn Chart.name_of(self, id: Str) -> Text { @school(id)?.name else "Unknown school" }

// Returns none if the clerk hasn't entered it.
pub fn Chart.between(self, one: Str, other: Str) -> Distance? {
  claim if one == other { result == 0 }
  claim if one < other { result == @distances.get((one, other)) }
  claim if other < one { result == @distances.get((other, one)) }

  if one == other { 0 } else { @distances.get(pair_of(one, other)) }
}

// A line of a form that lists the distances from one place. A blank one is none.
pub data DistanceTo { key school_id: Text, miles: Distance? }

pub fn Chart.distances_from(self, id: Str) -> List<DistanceTo> {
  others = @schools.filter(school => school.id != id)
  others.map(other => DistanceTo { school_id: other.id, miles: @between(id, other.id) })
}
