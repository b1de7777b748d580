fn on(date: Str) -> Date { Date.parse(date) else panic("that isn't a date") }

test "the last date starts as the month's end, or today if that's earlier" {
  expect usual_last_date(on("2027-02-03"), on("2027-03-01")) == on("2027-02-28")
  expect usual_last_date(on("2027-02-03"), on("2027-02-20")) == on("2027-02-20")
  expect usual_last_date(on("2024-02-01"), on("2027-03-01")) == on("2024-02-29")
}

test "a last date may be today, or just 13 weeks after the day, but no later" {
  (day, today) = (on("2026-11-04"), on("2027-03-01"))
  expect last_date_problem(day, on("2027-02-03"), today) is none
  expect last_date_problem(day, on("2027-02-04"), today)?.contains("13 weeks") == true
  expect last_date_problem(on("2027-02-15"), today, today) is none
  expect last_date_problem(on("2027-02-15"), on("2027-03-02"), today)?.contains("today") == true
}

test "the weeks run across months, years and leap days, and stop with the calendar" {
  dates = weeks_after(on("2023-12-28"))
  expect dates.size == 13 and dates.all(date => date.weekday() == 4)
  expect (dates[0], dates[8], dates[12]) == (on("2024-01-04"), on("2024-02-29"), on("2024-03-28"))
  expect weeks_after(on("9999-12-20")) == [on("9999-12-27")]
}
