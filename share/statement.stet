// A month as the clerk sees it: stops and payable miles. Nothing here has room for a distance from
// home, the miles driven or the commute.
import time { Date, YearMonth }
import ./miles { Payable }
import ./money { Rate, Usd, amount_for }
import ./worksheet { WorkedDay }

// Schools go by their names here, so renaming one later doesn't change a claim.
pub data ClaimedDay { key date: Date, stops: List<Text>, note: Text, payable: Payable }

pub data Statement { month: YearMonth, base: Text, days: List<ClaimedDay>, rate: Rate? }
  where has_each_date_once(month, days)

fn has_each_date_once(month: YearMonth, days: [ClaimedDay]) -> Bool {
  for i, day in days {
    if day.date.year_month() != month or (i > 0 and days[i - 1].date >= day.date) { return false }
  }

  true
}

pub fn Statement.miles(self) -> Payable { @days.sum(day => day.payable) }

pub fn Statement.amount(self) -> Usd? { amount_for(@miles(), try @rate) }

// Returns none unless every day has been worked out.
pub fn claimed_days(worked: [WorkedDay]) -> List<ClaimedDay>? {
  claim (result is none) == worked.any(day => day.figures is none)
  claim if result is some(claimed) {
    claimed.size == worked.size and every i in 0..worked.size {
      claimed[i].date == worked[i].date and worked[i].figures?.payable == claimed[i].payable
    }
  }

  var claimed = List<ClaimedDay>()
  for day in worked {
    payable = (try day.figures).payable
    claimed.push(ClaimedDay { date: day.date, stops: day.stops, note: day.note, payable })
  }

  claimed
}

pub type Status = sent | taken_back | returned | accepted

// A month with no claim yet has no status.
pub fn is_locked(status: Status?) -> Bool { status is some(:sent | :accepted) }

// A line of a claim's history. `by` is a name, and only a return has a reason.
pub data Step { status: Status, by: Text, at: Moment, reason: Text }
