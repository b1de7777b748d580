// A month's claims as their traveler sees them, and what each part of the page asks of those.
import time { Date }
import ./miles { Miles, Payable }
import ./money { Rate, Usd, amount_for }
import ./statement { Statement, Status, Step, is_late, is_locked }
import ./trip { Gap }
import ./worksheet { WorkedDay, deducted }

pub data OwnClaim {
  number: Int,
  days: List<WorkedDay>,
  gaps: List<Gap>,  // What has to be entered before every day can be worked out.
  rate: Rate?,
  statement: Statement?,  // What the clerk gets. It's none while there's a gap, or no day.
  status: Status? = none,
  history: List<Step> = [],
  payroll_date: Date? = none,  // When it went to payroll.
}

pub fn OwnClaim.day_on(self, date: Date) -> read WorkedDay? {
  @days.first_where(day => day.date == date)
}

// Its miles and amount, from the days that can be counted so far.
pub fn OwnClaim.pay(self) -> (Payable, Usd?) {
  miles = day_totals(@days).payable
  (miles, @rate.map(rate => amount_for(miles, rate)))
}

// `current` is the claim after those that are accepted. It has no days until one is logged.
pub data Month { accepted: List<OwnClaim>, current: OwnClaim }

// It has an accepted claim, and no day for a late one.
pub fn Month.is_all_accepted(self) -> Bool { is_late(@current.number) and @current.days.is_empty() }

// The claim that says where the month stands.
pub fn Month.latest(self) -> OwnClaim {
  if @is_all_accepted() and @accepted.last() is some(last) { last } else { @current }
}

// A late claim that has lost its days is still listed, for its history.
pub fn Month.claims(self) -> List<OwnClaim> {
  if @is_all_accepted() and @current.history.is_empty() {
    @accepted
  } else {
    @accepted + [@current]
  }
}

// Whether the month isn't with the clerk, and no accepted claim has that date.
pub fn Month.is_free(self, date: Date) -> Bool {
  not is_locked(@current.status) and @accepted.all(it => it.day_on(date) is none)
}

// The miles leave out the days that lack a distance, which `not_counted` counts.
pub data DayTotals {
  day_count: Int,
  not_counted: Int,
  driven: Miles,
  deducted: Miles,
  payable: Payable,
}

pub fn day_totals(days: [WorkedDay]) -> DayTotals {
  known = days.filter_map(day => day.figures)
  DayTotals {
    day_count: days.size,
    not_counted: days.size - known.size,
    driven: known.sum(day => day.driven),
    deducted: known.sum(day => deducted(day)),
    payable: known.sum(day => day.payable),
  }
}
