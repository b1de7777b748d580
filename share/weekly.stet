// The dates that a day can be repeated on.
import time { Date }

const max_weeks = 13

pub fn usual_last_date(day: Date, today: Date) -> Date { min(day.year_month().last_day(), today) }

// Returns why `day` can't be repeated until `last`, or none if it can.
pub fn last_date_problem(day: Date, last: Date, today: Date) -> Str? {
  claim (result is none) == (last <= today and last.day_number() <= day.day_number() + 91)

  if last > today { return "The last date can't be after today." }
  if last.day_number() - day.day_number() > 7 * max_weeks {
    return "The last date can't be over 13 weeks after the day."
  }

  none
}

// Every seventh date after `day`, for as long as it can be repeated.
pub fn weeks_after(day: Date) -> List<Date> {
  claim every date: Date { result.has(date) == is_weeks_after(date, day) }

  var dates = List<Date>()
  for week in 1..=max_weeks {
    invariant every date: Date {
      dates.has(date)
        == (is_weeks_after(date, day) and date.day_number() < day.day_number() + 7 * week)
    }

    if day.plus_days(7 * week) is some(date) { dates.push(date) }
  }

  dates
}

// It's from 1 to 13 whole weeks later.
pub spec fn is_weeks_after(date: Date, day: Date) -> Bool {
  days_later = date.day_number() - day.day_number()
  7 <= days_later <= 91 and days_later % 7 == 0
}
