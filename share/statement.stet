// A claim as the clerk sees it: stops and payable miles. Nothing here has room for a distance from
// home, the miles driven or the commute.
import time { Date, YearMonth }
import server/store
import ./miles { Payable }
import ./money { Rate, Usd, amount_for }
import ./worksheet { WorkedDay }

// Schools go by their names here, so renaming one later doesn't change a claim.
pub data ClaimedDay { key date: Date, base: Text, stops: List<Text>, note: Text, payable: Payable }

// A traveler's claims for a month are numbered from 1.
pub data Statement { month: YearMonth, number: Int = 1, days: List<ClaimedDay>, rate: Rate? }
  where has_each_date_once(month, days)

// A late claim has days that were logged after its month's earlier claims were accepted.
pub fn is_late(number: Int) -> Bool { number > 1 }

fn has_each_date_once(month: YearMonth, days: [ClaimedDay]) -> Bool {
  claim result == every j, day in days {
    day.date.year_month() == month and every i in 0..j { days[i].date < day.date }
  }

  for i, day in days {
    if day.date.year_month() != month or (i > 0 and days[i - 1].date >= day.date) { return false }
  }

  true
}

pub fn Statement.has_date(self, date: Date) -> Bool { @days.any(day => day.date == date) }

// Returns none if its days have different bases.
pub fn Statement.shared_base(self) -> Text? {
  claim if result is some(base) { @days.all(day => day.base == base) }
  claim (result is none) == (@days.is_empty() or any day in @days { day.base != @days[0].base })

  base = try @days.first()?.base
  if @days.all(day => day.base == base) { base } else { none }
}

pub fn Statement.miles(self) -> Payable {
  claim result.units == @days.sum(day => day.payable.units)

  // No day is left out, and a short day takes nothing from another.
  claim every day in @days { day.payable <= result }

  @days.sum(day => day.payable)
}

pub fn Statement.amount(self) -> Usd? {
  claim (result is none) == (@rate is none)

  // The whole claim is rounded once, to the nearest cent.
  claim if result is some(amount) and @rate is some(rate) {
    -50 < amount.units * 100 - @days.sum(day => day.payable.units) * rate.units <= 50
  }

  amount_for(@miles(), try @rate)
}

// Returns none unless every day has been worked out.
pub fn claimed_days(worked: [WorkedDay]) -> List<ClaimedDay>? {
  claim (result is none) == worked.any(day => day.figures is none or day.base is none)

  // This builds the whole of each day, so a field that's added to ClaimedDay is covered too.
  claim if result is some(claimed) {
    claimed.size == worked.size and every i, day in worked {
      day.figures is some(figures)
        and day.base is some(base)
        and claimed[i] == ClaimedDay {
          date: day.date,
          base,
          stops: day.stops,
          note: day.note,
          payable: figures.payable,
        }
    }
  }

  var claimed = List<ClaimedDay>()
  for day in worked {
    (base, payable) = (try day.base, (try day.figures).payable)
    claimed.push(ClaimedDay { date: day.date, base, stops: day.stops, note: day.note, payable })
  }

  claimed
}

pub type Status = sent | taken_back | returned | accepted

// A claim that has never been sent has no status.
pub fn is_locked(status: Status?) -> Bool { status is some(:sent | :accepted) }

// Until this is true, the traveler and the clerk are warned that more days would be late.
pub fn is_over(month: YearMonth, today: Date) -> Bool {
  // None of its days can still be driven, and today can be until midnight.
  claim result == every date: Date {
    if date.year_month() == month { date < today }
  }

  today > month.last_day()
}

// The months that those dates are in, each once, with the newest first.
pub fn months_of(dates: [Date]) -> List<YearMonth> {
  var months = List<YearMonth>()
  for date in reverse dates.sorted() {
    if months.last() != date.year_month() { months.push(date.year_month()) }
  }

  months
}

// A line of a claim's history. `by` is a name, and only a return has a reason.
pub data Step { status: Status, by: Text, at: Moment, reason: Text }

// ## Claims that were saved with one base for the whole month

pub Statement is store.Row {
  version = 2

  fn upgrade(take old: StatementV1) -> Statement {
    days = old.days.map(day => {
      ClaimedDay {
        date: day.date,
        base: old.base,
        stops: day.stops,
        note: day.note,
        payable: day.payable,
      }
    })

    Statement { month: old.month, number: 1, days, rate: old.rate }
  }
}

data ClaimedDayV1 { key date: Date, stops: List<Text>, note: Text, payable: Payable }

data StatementV1 { month: YearMonth, base: Text, days: List<ClaimedDayV1>, rate: Rate? }
  where had_each_date_once(month, days)

pub StatementV1 is store.Row

fn had_each_date_once(month: YearMonth, days: [ClaimedDayV1]) -> Bool {
  for i, day in days {
    if day.date.year_month() != month or (i > 0 and days[i - 1].date >= day.date) { return false }
  }

  true
}
