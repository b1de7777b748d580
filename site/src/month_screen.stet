// A traveler's month: its totals, its calendar and its days.
import icons { Icon }
import time { Date, YearMonth }
import ../../share/chart { Chart }
import ../../share/miles { Payable }
import ../../share/own_month { OwnClaim, day_totals }
import ../../share/statement { is_locked }
import ../../share/totals { totals_of }
import ../../share/trip { Gap }
import ../../src/days
import ../../src/months
import ../../src/schools
import ./calendar { Calendar }
import ./claim_status { LateBadge, StatusBadge }
import ./gaps { GapList }
import ./layout { Stat }
import ./month_claims { MonthClaims }
import ./month_standing { MonthStanding }
import ./my_claims_screen { Reminders }
import ./shell { Shell }
import ./unsaved_days { UnsavedDays }
import ./words { left_out_text, miles_text, month_text, pay_text, usd_text }

view MonthScreen(month: YearMonth) at "/months/{month}" in Shell {
  live own = await Server.months.one(month)
  live today = await Server.days.today()
  live chart = await Server.schools.current()
  live summaries = await Server.months.list()
  live claims = @own.claims()
  live latest = @own.latest()
  live is_current = month == @today.year_month()

  <title>{month_text(month)}</title>
  <header>
    <MonthHeading month={month} today={@today} latest={@latest}/>
    if not is_locked(@own.current.status) {
      <div class="row">
        if @own.current.statement is not none {
          <a class="button" class.primary={not @is_current} href="/months/{month}/send">
            <Icon name={icons.send}/>"Review and send"
          </a>
        }
        if @is_current and @own.is_free(@today) {
          <a class="button primary" href="/days/{@today}">
            <Icon name={icons.map_pin}/>"Today's stops"
          </a>
        }
      </div>
    }
  </header>
  if @is_current { <Reminders month={month} summaries={@summaries}/> }
  <MonthStanding month={month} shown={@latest}/>
  <UnsavedDays month={month} own={@own}/>
  if not @own.current.gaps.is_empty() {
    <MissingDistances gaps={@own.current.gaps} chart={@chart}/>
  }
  <MonthStats claims={@claims}/>
  <Calendar month={month} own={@own} today={@today}/>
  <MonthClaims claims={@claims}/>
}

view MonthHeading(month: YearMonth, today: Date, latest: OwnClaim) {
  <div class="row month-heading">
    if month.plus_months(-1) is some(earlier) {
      <a class="button ghost icon" href="/months/{earlier}" aria-label="Previous month">
        <Icon name={icons.chevron_left}/>
      </a>
    }
    if month.plus_months(1) is some(later) and later.first_day() <= today {
      <a class="button ghost icon" href="/months/{later}" aria-label="Next month">
        <Icon name={icons.chevron_right}/>
      </a>
    } else {
      <span class="button ghost icon no-month" aria-hidden="true">
        <Icon name={icons.chevron_right}/>
      </span>
    }
    <h1>{month_text(month)}</h1>
    <span class="row">
      <LateBadge number={latest.number}/><StatusBadge status={latest.status}/>
    </span>
  </div>
}

view MissingDistances(gaps: [Gap], chart: Chart) {
  <div class="alert warning notice">
    <div>
      <strong>"Needed to work out this month"</strong>
      <GapList gaps={gaps} chart={chart}/>
    </div>
    if gaps.any(gap => gap is not :between(_)) {
      <a class="button" href="/home">"Enter distances from home"</a>
    }
  </div>
}

// Each claim is rounded on its own, and may have its own rate.
fn month_pay_text(claims: [OwnClaim], payable: Payable) -> Text {
  with_days = claims.filter(it => not it.days.is_empty())
  if with_days.size <= 1 { return pay_text(payable, claims[0].rate) }
  totals = totals_of(with_days.map(it => it.pay()))
  if totals.without_rate == totals.claim_count { return "" }
  pay = "{usd_text(totals.amount)} in {totals.claim_count} claims"
  if totals.without_rate == 0 { pay } else { "{pay}. {left_out_text(totals)}" }
}

view MonthStats(claims: [OwnClaim]) {
  live totals = day_totals(claims.flat_map(it => it.days))

  <dl class="stats">
    <Stat
      label="Payable miles"
      class="payable"
      value={miles_text(@totals.payable)}
      detail={month_pay_text(claims, @totals.payable)}
    />
    <Stat label="Driven" value={miles_text(@totals.driven)}/>
    <Stat label="Less commute" value={miles_text(@totals.deducted)}/>
    <Stat
      label="Days"
      value="{@totals.day_count}"
      detail={if @totals.not_counted > 0 { "{@totals.not_counted} not counted yet" } else { "" }}
    />
  </dl>
}
