// A Home as its owner's page has it. The saved type has no format, so no query can send one as it
// is.
import time { Date }
import ./chart { Chart, DistanceTo }
import ./mileage { Home }

// There's a line for each school.
pub data HomeForm { base: Text?, distances: List<DistanceTo> }

// The dates that a list covers. The first list has no `start`, and the last has no `next_start`.
pub data Period { start: Date?, next_start: Date? }

pub fn Period.is_every_day(self) -> Bool { @start is none and @next_start is none }

pub data HomeList { period: Period, home: HomeForm }

pub const date_taken = "Another of your lists starts on that date."

pub fn form_of(home: Home, chart: Chart) -> HomeForm {
  distances = chart.schools.map(school => {
    DistanceTo { school_id: school.id, miles: home.distances.get(school.id) }
  })

  HomeForm { base: home.base, distances }
}

pub fn HomeForm.home(self) -> Home {
  // It has a distance to just those schools whose line is filled in, so a blank is never a zero.
  claim result.base == @base
  claim every id, miles in result.distances { @distances.has(DistanceTo { school_id: id, miles }) }
  claim every line in @distances { line.miles is none or result.distances.has(line.school_id) }

  var home = Home { base: @base }
  for line in @distances {
    if line.miles is some(miles) { home.distances[line.school_id] = miles }
  }

  home
}

// Why a traveler adds a list.
pub type Change = moved | new_base

// What the form for a new list starts with, if this is the list in force on its date.
pub fn HomeForm.after(self, change: Change) -> HomeForm {
  match change {
    :moved => HomeForm {
      base: @base,
      distances: @distances.map(line => DistanceTo { ..line, miles: none }),
    }
    :new_base => HomeForm { base: none, distances: @distances }
  }
}
