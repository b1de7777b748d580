// The district's schools.

pub type SchoolName = Text
  where not it.is_blank() and it.char_count() <= 60, "Enter a name of up to 60 characters."

// A school is closed and never deleted, since old days still name it.
pub data School { key id: Text, name: SchoolName, is_closed: Bool }

// The schools are in the order of their names.
pub data Chart { schools: List<School> }
