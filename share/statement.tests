import ./mileage { Figures }

const january = YearMonth { year: 2027, month: 1 }

fn day_on(day: Int, payable: Payable) -> ClaimedDay {
  ClaimedDay {
    date: january.first_day().with_day(day),
    base: "Alder",
    stops: [],
    note: "",
    payable,
  }
}

test "a month of 31 days pays for each, and is rounded once" {
  days = List.filled_by(31, i => day_on(i + 1, 0.1))
  statement = Statement { month: january, days, rate: 0.725 }

  // Rounding each day to 7 cents would give $2.17.
  expect statement.miles() == 3.1 and statement.amount() == 2.25
  expect Statement { ..statement, rate: none }.amount() is none
}

test "the clerk gets only a day's base, stops, note and payable miles, even if it may reveal home" {
  worked = WorkedDay {
    date: january.last_day(),
    base: "Alder",
    stops: ["Birch", "Cedar", "Home"],
    note: "Spare batteries",
    figures: Figures { driven: 15.3, commute: 12.0, payable: 3.3 },
    may_reveal_home: each(true, false),
  }

  expect claimed_days([worked]) is some([day])
    and day == ClaimedDay {
      ..day_on(31, 3.3),
      stops: ["Birch", "Cedar", "Home"],
      note: "Spare batteries",
    }
}

test "a claim has no date twice, and none from another month" {
  expect has_each_date_once(january, [day_on(1, 1.0), day_on(31, 1.0)])
  expect not has_each_date_once(january, [day_on(9, 1.0), day_on(9, 2.0)])
  expect not has_each_date_once(january, [day_on(9, 1.0), day_on(8, 1.0), day_on(9, 1.0)])
  other = each(YearMonth { year: 2027, month: 2 }, YearMonth { year: 2026, month: 1 })
  expect not has_each_date_once(other, [day_on(9, 1.0)])
}

test "a claim has one base only if all of its days share it" {
  at_birch = ClaimedDay { ..day_on(2, 1.0), base: "Birch" }
  statement = Statement { month: january, days: [day_on(1, 1.0), day_on(3, 1.0)], rate: none }
  expect statement.shared_base() == "Alder"
  expect Statement { ..statement, days: [day_on(1, 1.0), at_birch, day_on(3, 1.0)] }.shared_base()
    is none
}

test "a claim that was saved with one base has it on each day, and keeps its figures" {
  date = january.last_day()
  days: List<ClaimedDayV1> = [
    ClaimedDayV1 { date: january.first_day(), stops: [], note: "", payable: 15.0 },
    ClaimedDayV1 { date, stops: ["Cedar", "Home"], note: "Spare batteries", payable: 5.8 },
  ]

  statement = Statement.upgrade(StatementV1 { month: january, base: "Birch", days, rate: 0.725 })
  expect statement.month == january and statement.shared_base() == "Birch"
  expect statement.miles() == 20.8 and statement.amount() == 15.08
  expect statement.days[1] == ClaimedDay {
    date,
    base: "Birch",
    stops: ["Cedar", "Home"],
    note: "Spare batteries",
    payable: 5.8,
  }
}
