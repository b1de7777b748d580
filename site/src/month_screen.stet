// A traveler's month: its totals, its calendar and its days.
import icons { Icon }
import time { Date, YearMonth }
import ../../share/chart { Chart }
import ../../share/money { Rate }
import ../../share/statement { Status, is_locked }
import ../../share/trip { Gap }
import ../../share/worksheet { WorkedDay, deducted }
import ../../src/days
import ../../src/months
import ../../src/schools
import ./calendar { Calendar }
import ./claim_status { History, StatusBadge }
import ./days_table { DaysTable }
import ./gaps { GapList }
import ./layout { Stat }
import ./month_standing { MonthStanding }
import ./my_claims_screen { Reminders }
import ./shell { Shell }
import ./words { miles_text, month_text, pay_text }

view MonthScreen(month: YearMonth) at "/months/{month}" in Shell {
  live own = await Server.months.one(month)
  live today = await Server.days.today()
  live chart = await Server.schools.current()
  live summaries = await Server.months.list()
  live shown = if @own.current.days.is_empty() {
    @own.accepted.last() else @own.current
  } else {
    @own.current
  }

  live is_editable = not is_locked(@shown.status)
  live is_current = month == @today.year_month()

  <title>{month_text(month)}</title>
  <header>
    <MonthHeading month={month} today={@today} status={@shown.status}/>
    if @is_editable {
      <div class="row">
        if @shown.statement is not none {
          <a class="button" class.primary={not @is_current} href="/months/{month}/send">
            <Icon name={icons.send}/>"Review and send"
          </a>
        }
        if @is_current {
          <a class="button primary" href="/days/{@today}">
            <Icon name={icons.map_pin}/>"Today's stops"
          </a>
        }
      </div>
    }
  </header>
  if @is_current { <Reminders month={month} summaries={@summaries}/> }
  <MonthStanding month={month} shown={@shown}/>
  if not @shown.gaps.is_empty() { <MissingDistances gaps={@shown.gaps} chart={@chart}/> }
  <Totals days={@shown.days} rate={@shown.rate}/>
  <Calendar month={month} days={@shown.days} today={@today} is_editable={@is_editable}/>
  if @shown.days.is_empty() {
    <p class="muted">"No days yet. Pick a date, and tick the schools that you visited."</p>
  } else {
    <DaysTable days={@shown.days} is_editable={@is_editable}/>
  }
  if not @shown.history.is_empty() { <History steps={@shown.history}/> }
}

view MonthHeading(month: YearMonth, today: Date, status: Status?) {
  <div class="row month-heading">
    if month.plus_months(-1) is some(earlier) {
      <a class="button ghost icon" href="/months/{earlier}" aria-label="Previous month">
        <Icon name={icons.chevron_left}/>
      </a>
    }
    if month.plus_months(1) is some(later) and later.first_day() <= today {
      <a class="button ghost icon" href="/months/{later}" aria-label="Next month">
        <Icon name={icons.chevron_right}/>
      </a>
    } else {
      <span class="button ghost icon no-month" aria-hidden="true">
        <Icon name={icons.chevron_right}/>
      </span>
    }
    <h1>{month_text(month)}</h1>
    <StatusBadge status={status}/>
  </div>
}

view MissingDistances(gaps: [Gap], chart: Chart) {
  <div class="alert warning notice">
    <div>
      <strong>"Needed to work out this month"</strong>
      <GapList gaps={gaps} chart={chart}/>
    </div>
    if gaps.any(gap => gap is not :between(_)) {
      <a class="button" href="/home">"Enter distances from home"</a>
    }
  </div>
}

view Totals(days: [WorkedDay], rate: Rate?) {
  live known = days.filter_map(day => day.figures)
  live payable = @known.sum(day => day.payable)
  live left_out = days.size - @known.size

  <dl class="stats">
    <Stat
      label="Payable miles"
      class="payable"
      value={miles_text(@payable)}
      detail={pay_text(@payable, rate)}
    />
    <Stat label="Driven" value={miles_text(@known.sum(day => day.driven))}/>
    <Stat label="Less commute" value={miles_text(@known.sum(day => deducted(day)))}/>
    <Stat
      label="Days"
      value="{days.size}"
      detail={if @left_out > 0 { "{@left_out} not counted yet" } else { "" }}
    />
  </dl>
}
