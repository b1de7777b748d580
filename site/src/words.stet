// How figures and dates are written, so that every screen agrees.
import locale
import time { Date, YearMonth }
import ../../share/miles { Miles }

pub fn miles_text(miles: Miles) -> Text { locale.number(miles, decimals: 1) }

pub fn month_text(month: YearMonth) -> Text { locale.date(month.first_day(), :month_and_year) }

// As in "Wed, Feb 10".
pub fn day_text(date: Date) -> Text {
  "{locale.date(date, :short_weekday)}, {locale.date(date, :month_and_day)}"
}

pub fn route_text(stops: [Text]) -> Text { stops.join(" → ") }
