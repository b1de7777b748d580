// All of a traveler's lists of distances from home. They're saved as one private row, since a
// table's keys aren't private, and would show how many there are and when each starts.
import time { Date }
import server/store
import ../share/home_form { Period }
import ../share/mileage { Home }

// `dated` goes by each list's starting date, so no two share one. The first list has no date, and
// wherever a list is named by its start, that's none.
pub data HomeLists { first: Home = Home {}, dated: Map<Date, Home> = Map() }

pub HomeLists is store.Row {
  version = 2

  // A traveler used to have just one list.
  fn upgrade(take old: Home) -> HomeLists { HomeLists { first: old } }
}

pub fn HomeLists.get(self, start: Date?) -> Home? {
  if start is some(date) { @dated.get(date) } else { @first }
}

pub fn HomeLists.put(edit self, start: Date?, take home: Home) {
  claim every other: Date? {
    identical(@get(other), if other == start { some(old home) } else { (old self).get(other) })
  }

  if start is some(date) { @dated[date] = home } else { @first = home }
}

// The start of the list that's in force on `date`.
pub fn HomeLists.start_on(self, date: Date) -> Date? {
  claim if result is some(start) { @dated.has(start) and start <= date }

  // No other list has started since.
  claim every other, _ in @dated { other > date or (result is some(start) and other <= start) }

  @dated.keys().filter(start => start <= date).max()
}

// The list that's in force on `date`.
pub fn HomeLists.on(self, date: Date) -> Home {
  claim identical(result, if @start_on(date) is some(start) { @dated[start] } else { @first })

  if @start_on(date) is some(start) { @dated[start] } else { @first }
}

pub fn HomeLists.period_from(self, start: Date?) -> Period {
  // The dates that a traveler is told a list covers are just those that are worked out from it.
  claim result.start == start
  claim if @get(start) is not none {
    every date: Date { is_in(result, date) == (@start_on(date) == start) }
  }

  later = @dated.keys().filter(other => if start is some(own) { own < other } else { true })
  Period { start, next_start: later.min() }
}

spec fn is_in(period: Period, date: Date) -> Bool {
  (if period.start is some(start) { start <= date })
    and (if period.next_start is some(next) { date < next })
}

// From `earlier` to `later`, only days that the list from `was` covered, or that the list from
// `start` covers, are worked out from anything different.
pub spec fn changes_only(earlier: HomeLists, later: HomeLists, was: Date?, start: Date?) -> Bool {
  every date: Date {
    earlier.start_on(date) == was
      or later.start_on(date) == start
      or later.on(date) == earlier.on(date)
  }
}

// That's so if one list was added, corrected, removed, or moved from `was` to a free `start`.
pub proof fn one_list_changed(earlier: HomeLists, later: HomeLists, was: Date?, start: Date?) {
  require was == start or (later.get(was) is none and earlier.get(start) is none)
  require every other: Date? {
    other == was or other == start or identical(later.get(other), earlier.get(other))
  }

  claim changes_only(earlier, later, was, start)

  prove every date: Date {
    earlier.start_on(date) == was
      or later.start_on(date) == start
      or later.start_on(date) == earlier.start_on(date)
  }
}
