import ./district { on }

test "a list is in force from its date until the next one's, whatever order they were added in" {
  var lists = HomeLists { first: Home { base: "first" } }
  for start in ["2027-02-22", "2099-01-01", "2027-02-15"] {
    lists.dated[on(start)] = Home { base: start }
  }

  dates = ["1999-01-01", "2027-02-14", "2027-02-15", "2027-02-21", "2027-02-22", "2098-12-31"]
  expect dates.map(date => lists.on(on(date)).base else "")
    == ["first", "first", "2027-02-15", "2027-02-15", "2027-02-22", "2027-02-22"]
}

test "a list that was saved alone is the first, and covers every day" (home: Home, date: Date) {
  lists = HomeLists.upgrade(home)
  expect lists.on(date) == home and lists.dated.is_empty()
}
