// How figures and dates are written, so that every screen agrees.
import locale
import time { Date, YearMonth }
import ../../share/chart { Chart }
import ../../share/home_form { Period }
import ../../share/miles { Miles, Payable }
import ../../share/money { Rate, Usd, amount_for }
import ../../share/statement { is_late }
import ../../share/totals { Totals }
import ../../share/trip { Trip, stop_name }

pub fn miles_text(miles: Miles) -> Text { locale.number(miles, decimals: 1) }

pub fn usd_text(amount: Usd) -> Text { locale.money(amount, "USD") }

pub fn rate_text(rate: Rate) -> Text {
  "{locale.money(rate, "USD", decimals: if rate.units % 10 == 0 { 2 } else { 3 })} a mile"
}

// As in "$15.08 at $0.725 a mile". It's blank if there's no rate.
pub fn pay_text(miles: Payable, rate: Rate?) -> Text {
  known = rate else return ""
  "{usd_text(amount_for(miles, known))} at {rate_text(known)}"
}

// It's blank if every claim has an amount.
pub fn left_out_text(totals: Totals) -> Text {
  if totals.without_rate > 0 { "Leaves out {totals.without_rate} with no rate" } else { "" }
}

pub fn month_text(month: YearMonth) -> Text { locale.date(month.first_day(), :month_and_year) }

// As in "February 2027", or "February 2027, late claim 2".
pub fn claim_text(month: YearMonth, number: Int) -> Text {
  if is_late(number) { "{month_text(month)}, late claim {number}" } else { month_text(month) }
}

// This tells a claim from the others of its month.
pub fn number_text(number: Int) -> Text {
  if is_late(number) { "Late claim {number}" } else { "Claim 1" }
}

// This is for an accepted claim.
pub fn payroll_text(date: Date?) -> Text {
  if date is some(known) {
    "Went to payroll on {locale.date(known)}"
  } else {
    "Hasn't gone to payroll yet"
  }
}

// As in "Wed, Feb 10".
pub fn day_text(date: Date) -> Text {
  "{locale.date(date, :short_weekday)}, {locale.date(date, :month_and_day)}"
}

pub fn route_text(stops: [Text]) -> Text { stops.join(" → ") }

pub fn trip_text(trip: Trip, chart: Chart) -> Text {
  route_text(trip.route().map(stop => stop_name(stop, chart)))
}

// This follows "your", as in "list from Feb 15, 2027".
pub fn list_name(period: Period) -> Text {
  if period.start is some(start) { "list from {locale.date(start)}" } else { "first list" }
}

pub fn period_text(period: Period) -> Text {
  match (period.start, period.next_start) {
    (none, none) => "every day, past and future"
    (none, some(next)) => "every day before {locale.date(next)}"
    (some(start), none) => "every day from {locale.date(start)}"
    (some(start), some(next)) => {
      last = next.plus_days(-1) else panic("this list starts earlier")
      if last == start {
        locale.date(start)
      } else {
        "{locale.date(start)} through {locale.date(last)}"
      }
    }
  }
}
