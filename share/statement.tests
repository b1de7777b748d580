import ./mileage { Figures }

const january = YearMonth { year: 2027, month: 1 }

fn day_on(day: Int, payable: Payable) -> ClaimedDay {
  ClaimedDay { date: january.first_day().with_day(day), stops: [], note: "", payable }
}

test "a month of 31 days pays for each, and is rounded once" {
  days = List.filled_by(31, i => day_on(i + 1, 0.1))
  statement = Statement { month: january, base: "Alder", days, rate: 0.725 }

  // Rounding each day to 7 cents would give $2.17.
  expect statement.miles() == 3.1 and statement.amount() == 2.25
  expect Statement { ..statement, rate: none }.amount() is none
}

test "the clerk gets only a day's stops, note and payable miles, even if it may reveal home" {
  worked = WorkedDay {
    date: january.last_day(),
    stops: ["Birch", "Cedar", "Home"],
    note: "Spare batteries",
    figures: Figures { driven: 15.3, commute: 12.0, payable: 3.3 },
    may_reveal_home: each(true, false),
  }

  expect claimed_days([worked]) is some([day])
    and day == ClaimedDay {
      ..day_on(31, 3.3),
      stops: ["Birch", "Cedar", "Home"],
      note: "Spare batteries",
    }
}

test "a claim has no date twice, and none from another month" {
  expect has_each_date_once(january, [day_on(1, 1.0), day_on(31, 1.0)])
  expect not has_each_date_once(january, [day_on(9, 1.0), day_on(9, 2.0)])
  expect not has_each_date_once(january, [day_on(9, 1.0), day_on(8, 1.0), day_on(9, 1.0)])
  other = each(YearMonth { year: 2027, month: 2 }, YearMonth { year: 2026, month: 1 })
  expect not has_each_date_once(other, [day_on(9, 1.0)])
}
