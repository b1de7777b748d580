// A traveler's lists, each with a base school and distances from home. No export here takes a
// traveler's id, so there's no way to ask for someone else's.
import calls { Edit, Seen }
import time { Date }
import server/backend { User }
import server/private_rows { Private }
import ../share/chart { Chart }
import ../share/home_form { HomeForm, HomeList, date_taken, form_of }
import ../share/mileage { Home }
import ./access
import ./home_lists { HomeLists, changes_only, one_list_changed }
import ./owed
import ./schools { no_such_school }
import ./state { State }

// They're in the order of their dates, after the first.
export query mine(user: User, db: State) -> List<HomeList> {
  (lists, chart) = (access.own_lists(db, user), access.read_chart(db, user))
  dated = lists.dated.keys().sorted().map(start => list_from(start, lists, chart))
  [list_from(none, lists, chart)] + dated
}

// The list that a day's editor works from.
export query in_force(user: User, db: State, date: Date) -> HomeList {
  lists = access.own_lists(db, user)
  list_from(lists.start_on(date), lists, access.read_chart(db, user))
}

// Corrects the list that starts on `start`, or the first if that's none.
export mutation save(user: User, edit db: State, start: Date?, change: Edit<HomeForm>) -> HomeForm {
  claim if succeeds {
    saved = list_from(start, access.own_lists(old db, user), access.read_chart(old db, user))
    access.own_lists(db, user).get(start) == change.over(saved.home).home()
  }

  claim if succeeds { keeps_other_days(old db, db, user.id, start, start) }

  chart = access.read_chart(db, user)
  var lists = access.own_lists(db, user)
  home = checked_home(change.over(list_from(start, lists, chart).home), chart)
  lists.put(start, home)
  proof one_list_changed(access.own_lists(db, user), lists, start, start)
  store_lists(edit db, user, lists)
  form_of(home, chart)
}

export mutation add(user: User, edit db: State, start: Date, typed: HomeForm) {
  // It's saved as it was entered, and never takes another list's place.
  claim if succeeds {
    access.own_lists(old db, user).get(start) is none
      and access.own_lists(db, user).get(start) == typed.home()
  }

  claim if succeeds { keeps_other_days(old db, db, user.id, start, start) }

  var lists = access.own_lists(db, user)
  check_free(lists, start)
  lists.put(start, checked_home(typed, access.read_chart(db, user)))
  proof one_list_changed(access.own_lists(db, user), lists, start, start)
  store_lists(edit db, user, lists)
}

export mutation redate(user: User, edit db: State, seen: Seen<HomeList>, start: Date) {
  spec was = seen.value.period.start
  claim if succeeds {
    (before, after) = (access.own_lists(old db, user), access.own_lists(db, user))
    after.get(start) == before.get(was)
      and (was == start or (before.get(start) is none and after.get(was) is none))
  }

  claim if succeeds { keeps_other_days(old db, db, user.id, was, start) }

  var lists = access.own_lists(db, user)
  home = take_out(edit lists, seen, access.read_chart(db, user))
  check_free(lists, start)
  lists.put(start, home)
  proof one_list_changed(access.own_lists(db, user), lists, was, start)
  store_lists(edit db, user, lists)
}

export mutation remove(user: User, edit db: State, seen: Seen<HomeList>) {
  spec was = seen.value.period.start
  claim if succeeds { access.own_lists(db, user).get(was) is none }
  claim if succeeds { keeps_other_days(old db, db, user.id, was, was) }

  var lists = access.own_lists(db, user)
  _ = take_out(edit lists, seen, access.read_chart(db, user))
  proof one_list_changed(access.own_lists(db, user), lists, was, was)
  store_lists(edit db, user, lists)
}

// A change to the list that started on `was`, and now starts on `start`, reaches only days that it
// covered or covers. It leaves everyone else's lists alone, and every claim and its arithmetic.
spec fn keeps_other_days(
  before: State,
  after: State,
  traveler_id: Text,
  was: Date?,
  start: Date?,
) -> Bool {
  (earlier, later) = (owed.saved_lists(before, traveler_id), owed.saved_lists(after, traveler_id))
  identical(after, State { ..before, homes: after.homes })
    and after.homes.differs_only_at(before.homes, traveler_id)
    and changes_only(earlier, later, was, start)
}

fn store_lists(edit db: State, user: User, lists: HomeLists) {
  claim identical(owed.saved_lists(db, user.id), lists)
  claim identical(db, State { ..old db, homes: db.homes })
    and db.homes.differs_only_at(old db.homes, user.id)

  db.homes.put(user.id, Private(user.id, lists))
}

fn list_from(start: Date?, lists: HomeLists, chart: Chart) -> HomeList {
  home = lists.get(start) else fail calls.not_found("That list has been redated or removed.")
  HomeList { period: lists.period_from(start), home: form_of(home, chart) }
}

fn take_out(edit lists: HomeLists, seen: Seen<HomeList>, chart: Chart) -> Home {
  spec was = seen.value.period.start
  claim if succeeds {
    identical((old lists).get(was), some(result)) and lists.get(was) is none
  }

  claim every other: Date? {
    other == was or identical(lists.get(other), (old lists).get(other))
  }

  start = seen.value.period.start
    else fail calls.forbidden("Your first list can't be given a date, or removed.")
  seen.check_unchanged(list_from(start, lists, chart))
  lists.dated.swap_remove(start) else panic("it has just been found")
}

fn check_free(lists: HomeLists, start: Date) {
  if lists.dated.has(start) { fail calls.invalid(date_taken, field: "start") }
}

fn checked_home(typed: HomeForm, chart: Chart) -> Home {
  claim if succeeds { identical(result, typed.home()) }

  if typed.distances.any(line => chart.school(line.school_id) is none) { fail no_such_school() }
  home = typed.home()
  if home.base is none {
    fail calls.invalid("Choose your base school.", field: "base")
  }

  if home.commute() is none {
    fail calls.invalid("Enter the miles to your base school too.", field: "base")
  }

  home
}
